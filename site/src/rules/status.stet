// How much is known of an object's property, and where the knowledge comes from.
import ./catalog { Catalog }
import ./logic { PropertyId }
import ./notebook { ObjectId }

pub table Status | label: Str     | tone: Literal | is_entered: Bool {
  entered_yes    | "yes, entered" | "yes"         | true
  deduced_yes    | "yes, deduced" | "yes"         | false
  entered_no     | "no, entered"  | "no"          | true
  deduced_no     | "no, deduced"  | "no"          | false
  unknown        | "unknown"      | "unknown"     | false
}

pub table Status.answer(self) -> Bool? {
  :entered_yes or :deduced_yes => true
  :entered_no or :deduced_no   => false
  :unknown                     => none
}

pub fn status_of(catalog: Catalog, id: ObjectId, property: PropertyId) -> Status {
  claim result.answer() == catalog.answer(id, property)

  holds = catalog.answer(id, property) else return :unknown
  is_entered = catalog.notebook.objects.get(id)?.entry(property) is not none
  match (holds, is_entered) {
    (true, true) => :entered_yes
    (true, false) => :deduced_yes
    (false, true) => :entered_no
    (false, false) => :deduced_no
  }
}

pub fn objects_with(catalog: Catalog, property: PropertyId, answer: Bool?) -> List<ObjectId> {
  catalog.notebook.objects.keys().filter(id => catalog.answer(id, property) == answer)
}

pub data Tally { entered: Int = 0, deduced: Int = 0, unknown: Int = 0 }

// Counts the answers that these objects have for these properties.
pub fn tally(catalog: Catalog, objects: [ObjectId], properties: [PropertyId]) -> Tally {
  var total = Tally {}
  for id in objects {
    for property in properties {
      match status_of(catalog, id, property) {
        :entered_yes | :entered_no => total.entered += 1
        :deduced_yes | :deduced_no => total.deduced += 1
        :unknown => total.unknown += 1
      }
    }
  }

  total
}
