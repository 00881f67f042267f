// What a proposal is made of, and the form in which that's stored and shown.
import format
import json { Json }
import sql { Row }
import server/row_ids { Id }
import ./access { CaseStudies, Parts, People }
import ./case_studies { CaseStudy, Version, Wording }
import ./fields { Body, Name, Price }
import ./staff { Person }

// A part has its own copy of its text, so nothing that's edited elsewhere can change it.
pub data Part { kind: Kind, heading: Name, text: Body }

pub type Kind =
  | section(is_confidential: Bool, price: Price?, is_standard: Bool)
  | biography(Id<People>)
  | case_study(Id<CaseStudies>, Version)

pub fn biography_of(person: Person) -> Part {
  Part { kind: :biography(person.id), heading: person.name, text: person.biography }
}

pub fn study_in(study: CaseStudy, wording: Wording) -> Part {
  Part {
    kind: :case_study(study.id, wording.version),
    heading: wording.heading,
    text: wording.text,
  }
}

pub type KindName = section | biography | case_study
pub KindName is Json
pub KindName is Row

// A Part, laid flat.
pub data Columns is Json, Row {
  kind: KindName,
  heading: Name,
  text: Body,
  is_confidential: Bool = false,
  price: Price? = none,
  is_standard: Bool = false,
  person_id: Id<People>? = none,
  case_study_id: Id<CaseStudies>? = none,
  version: Version? = none,
}

pub fn Part.columns(self) -> Columns {
  claim result.part() == self

  plain = Columns { kind: :section, heading: @heading, text: @text }
  match @kind {
    :section(is_confidential, price, is_standard) => Columns {
      ..plain,
      is_confidential,
      price,
      is_standard,
    }
    :biography(id) => Columns { ..plain, kind: :biography, person_id: id }
    :case_study(id, version) => Columns { ..plain, kind: :case_study, case_study_id: id, version }
  }
}

pub fn Columns.part(self) -> Part {
  kind: Kind = match @kind {
    :section => :section(@is_confidential, @price, @is_standard)
    :biography => :biography(@person_id else panic("a constraint gives a biography its person"))
    :case_study => :case_study(
      @case_study_id else panic("a constraint gives a case study its id"),
      @version else panic("a constraint gives a case study its version"),
    )
  }

  Part { kind, heading: @heading, text: @text }
}

pub data SavedPart { id: Id<Parts>, part: Part }

pub data PartView is Json { id: Id<Parts>, columns: format.Flat<Columns> }

pub fn SavedPart.view(self) -> PartView {
  PartView { id: @id, columns: format.Flat(@part.columns()) }
}
