// The registrar's catalog, which has a line such as "MATH101 math" for each unit. It sets the order
// of the report, and says whose units are withdrawn when a file never arrives.
import ./lines

pub data Catalog {
  // Each unit's department, by the unit's code, in catalog order.
  owners: Map<Text, Text>,
}

pub fn parse(contents: [u8]) -> Catalog {
  var owners = Map<Text, Text>()
  for line in lines.split(contents) {
    words = line.text.words().list()
    [code, department] = words else fail line.mistake("expected a unit's code and its department")
    line.check_code(code)
    if not is_department(department) {
      fail line.mistake("a department's name can only have a to z, digits, '-' and '_'")
    }

    if owners.has(code) { fail line.mistake("{code} is listed twice") }
    owners[code] = department
  }

  Catalog { owners }
}

// A department's name becomes a file's, and some disks can't tell "Math" from "math".
fn is_department(word: Str) -> Bool {
  word.bytes.all(byte => byte is 'a'..='z' | '0'..='9' | '-' | '_')
}

// Each department once, in the order that the catalog first names them.
pub fn Catalog.departments(self) -> List<Text> { Set.of(@owners.values()).keys() }

// Returns the contents of a file that has this catalog.
pub fn Catalog.format(self) -> Text {
  @owners.map((code, department) => "{code} {department}\n").join("")
}

pub fn file_name(department: Str) -> Text { "{department}.outline" }
