// How much is known of an object's property, and where the knowledge comes from.
import ./catalog { Catalog }
import ./logic { PropertyId }
import ./notebook { ObjectId }

pub table Status | label: Str     | tone: Literal | is_entered: Bool {
  entered_yes    | "yes, entered" | "yes"         | true
  deduced_yes    | "yes, deduced" | "yes"         | false
  entered_no     | "no, entered"  | "no"          | true
  deduced_no     | "no, deduced"  | "no"          | false
  unknown        | "unknown"      | "unknown"     | false
}

pub table Status.answer(self) -> Bool? {
  :entered_yes or :deduced_yes => true
  :entered_no or :deduced_no   => false
  :unknown                     => none
}

// A member has entered the answer that the catalog gives.
pub spec fn was_entered(catalog: Catalog, id: ObjectId, property: PropertyId) -> Bool {
  catalog.notebook.objects.get(id) is some(object) and any entry in object.entries {
    entry.fact.property == property and catalog.answer(id, property) == entry.fact.holds
  }
}

pub spec fn is_deduced(catalog: Catalog, id: ObjectId, property: PropertyId) -> Bool {
  catalog.answer(id, property) is not none and not was_entered(catalog, id, property)
}

pub fn status_of(catalog: Catalog, id: ObjectId, property: PropertyId) -> Status {
  claim result.answer() == catalog.answer(id, property)
  claim result.is_entered == was_entered(catalog, id, property)

  holds = catalog.answer(id, property) else return :unknown
  is_entered = catalog.notebook.objects.get(id)?.entry(property) is not none
  match (holds, is_entered) {
    (true, true) => :entered_yes
    (true, false) => :deduced_yes
    (false, true) => :entered_no
    (false, false) => :deduced_no
  }
}

pub fn objects_with(catalog: Catalog, property: PropertyId, answer: Bool?) -> List<ObjectId> {
  claim every id: ObjectId {
    result.has(id) == (catalog.notebook.objects.has(id) and catalog.answer(id, property) == answer)
  }

  catalog.notebook.objects.keys().filter(id => catalog.answer(id, property) == answer)
}

pub data Tally { entered: Int = 0, deduced: Int = 0, unknown: Int = 0 }

// Counts the answers that these objects have for these properties.
pub fn tally(catalog: Catalog, objects: [ObjectId], properties: [PropertyId]) -> Tally {
  claim result.entered == objects.sum(id => properties.count(it => was_entered(catalog, id, it)))
  claim result.deduced == objects.sum(id => properties.count(it => is_deduced(catalog, id, it)))
  claim result.unknown == objects.sum(id => properties.count(it => catalog.answer(id, it) is none))

  var total = Tally {}
  for id in objects {
    for property in properties {
      match status_of(catalog, id, property) {
        :entered_yes | :entered_no => total.entered += 1
        :deduced_yes | :deduced_no => total.deduced += 1
        :unknown => total.unknown += 1
      }
    }
  }

  total
}
