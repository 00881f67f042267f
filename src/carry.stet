// Decides what each part of a proposal becomes in a clone.
import json { Json }
import server/row_ids { Id }
import ./access { CaseStudies, Clients, People }
import ./case_studies { CaseStudy }
import ./clients { Reuse }
import ./content { Part }
import ./fields { Body, Name }
import ./prices
import ./staff { Person }
import ./swap { Swap }

// The client that a clone is for, and today's form of what its source refers to.
pub data Carrier {
  reader: Id<Clients>,
  swap: Swap,
  people: Map<Id<People>, Person>,
  studies: Map<Id<CaseStudies>, (CaseStudy, Reuse)>,
}

// Swapping has made a text longer than can be stored.
pub data TooLong {}

pub fn Carrier.rewrite(self, text: Str) -> Text { @swap.apply(prices.blank_out(text)) }

// Returns the part as it goes in the clone, or none if it's dropped. Only a section has its names
// swapped, since "she advised Acme" would be untrue of anyone else.
pub fn Carrier.carry(self, part: Part) -> Part? {
  claim if succeeds and part.kind is :section(is_confidential, _) {
    if is_confidential {
      result is none
    } else {
      result is some(new)
        and new.kind == :section(false, none)
        and new.heading == @rewrite(part.heading)
        and new.text == @rewrite(part.text)
    }
  }

  claim if succeeds and part.kind is :biography(id) {
    @people.get(id) is some(person)
      and result is some(new)
      and new.kind == :biography(person.id)
      and new.heading == person.name
      and new.text == person.biography
  }

  claim if succeeds and part.kind is :case_study(id, _) {
    @studies.get(id) is some((study, reuse))
      and if study.permitted(reuse, @reader) is some(wording) {
        result is some(new)
          and new.kind == :case_study(study.id, wording.version)
          and new.heading == wording.heading
          and new.text == wording.text
      } else {
        result is none
      }
  }

  claim fails
    == (part.kind is :section(false, _)
      and (Name.of(@rewrite(part.heading)) is none or Body.of(@rewrite(part.text)) is none))

  match part.kind {
    :section(true, _) => none
    :section(false, _) => Part {
      kind: :section(false, none),
      heading: Name.of(@rewrite(part.heading)) else fail TooLong {},
      text: Body.of(@rewrite(part.text)) else fail TooLong {},
    }
    :biography(id) =>
      content.biography_of(@people.get(id) else panic("a foreign key keeps its person"))
    :case_study(id, _) => {
      (study, reuse) = @studies.get(id) else panic("a foreign key keeps its study")
      content.study_in(study, try study.permitted(reuse, @reader))
    }
  }
}

// What a clone's author is told about a part of its source.
pub type Change =
  | dropped_as_confidential
  | dropped_as_not_permitted
  | price_removed
  | version_changed

pub Change is Json

pub fn change_to(part: Part, carried: Part?) -> Change? {
  match (part.kind, carried) {
    (:section(_, _), none) => :dropped_as_confidential
    (:section(_, some(_)), _) => :price_removed
    (:case_study(_, _), none) => :dropped_as_not_permitted
    (:case_study(_, _), some(new)) if new.kind != part.kind => :version_changed
    else => none
  }
}
