// Everyone who lifts. They're all fictional.
import json { Json }

pub table Team | title: Str {
  ours         | "Your club"
  docks        | "Dockside"
  college      | "Polytechnic"
  pit          | "Colliery"
  army         | "Garrison"
}

// A bold lifter will gamble for a place where a steady one takes what's safe.
pub type Nerve = steady | bold

// Talent is the total, in kilograms, that someone would lift with no training behind them.
pub table Person | first_name: Str | last_name: Str | team: Team | talent: u8 | snatch_percent: u8
    | nerve: Nerve {
  ada    | "Ada"    | "Okafor"   | :ours    | 176 | 45 | :steady
  bruno  | "Bruno"  | "Keel"     | :ours    | 180 | 43 | :bold
  mei    | "Mei"    | "Tolland"  | :ours    | 172 | 46 | :steady
  tomas  | "Tomas"  | "Wren"     | :ours    | 196 | 44 | :bold
  imani  | "Imani"  | "Frost"    | :ours    | 214 | 45 | :steady
  sigrid | "Sigrid" | "Vale"     | :ours    | 232 | 46 | :bold
  pip    | "Pip"    | "Harrow"   | :college | 134 | 46 | :bold
  dot    | "Dot"    | "Marsh"    | :docks   | 138 | 44 | :steady
  ravi   | "Ravi"   | "Quill"    | :college | 142 | 45 | :steady
  gwen   | "Gwen"   | "Pryce"    | :pit     | 146 | 43 | :bold
  hal    | "Hal"    | "Dunmore"  | :docks   | 150 | 44 | :steady
  noor   | "Noor"   | "Ashby"    | :college | 154 | 46 | :bold
  ivo    | "Ivo"    | "Stroud"   | :pit     | 158 | 43 | :steady
  cleo   | "Cleo"   | "Banks"    | :docks   | 162 | 45 | :bold
  emeka  | "Emeka"  | "Thorne"   | :army    | 167 | 44 | :steady
  runa   | "Runa"   | "Oakes"    | :pit     | 173 | 45 | :steady
  jun    | "Jun"    | "Calloway" | :college | 181 | 46 | :bold
  magda  | "Magda"  | "Rusk"     | :docks   | 191 | 44 | :steady
  viktor | "Viktor" | "Sable"    | :army    | 201 | 44 | :bold
}

pub Person is Json

pub fn Person.full_name(self) -> Text { "{@first_name} {@last_name}" }

pub const founders: List<Person> = [:ada, :bruno, :mei]

// From the weakest to the strongest.
pub const rivals: List<Person> = Person.all.filter(person => person.team != :ours)
