// Made-up calls to practice on.
import ./form { Form, Typed }
import ./party { Party }

pub table Sample | complaint: Str                  | booked: Str                 | passport: Str                 | original: Str? {
  joined         | "They’ve run my name together." | "GARCIALOPEZ/MARIAMRS"      | "García López/María Isabel"   | none
  swapped        | "It’s back to front."           | "WEI/CHEN MR"               | "Chen/Wei"                    | none
  cut            | "The end is missing."           | "FEATHERSTONEHAUGH/ALEXAND" | "Featherstonehaugh/Alexandra" | none
  typo           | "I must have mistyped it."      | "MUELER/JURGNE DR"          | "Müller/Jürgen"               | none
  married        | "I’ve married since I booked."  | "BYRNE/SIOBHAN MISS"        | "Okafor/Siobhán"              | none
  single         | "I only have one name."         | "SUKARMI/FNU"               | "Sukarni/"                    | none
  creeping       | "It’s just one more letter."    | "HILL/DANILA"               | "Will/Danila"                 | "HALL/DANIEL"
  stranger       | "My brother is going instead."  | "NOVAK/TOM"                 | "Novak/Ian"                   | none
}

pub fn Sample.party(self) -> Party { Party.of([@form()]) }

fn Sample.form(self) -> Form {
  form = Form { booked: Typed.from_line(@booked), passport: Typed.from_line(@passport) }
  original = @original else return form
  Form { ..form, was_changed: true, original: Typed.from_line(original) }
}
