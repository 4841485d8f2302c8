// Made-up calls to practice on. Semicolons separate the travelers on one booking.
import ./form { Form, Typed }
import ./party { Party }

pub table Sample | complaint: Str                  | booked: Str                 | passport: Str                 | original: Str? {
  joined         | "They’ve run my name together." | "GARCIALOPEZ/MARIAMRS"      | "García López/María Isabel"   | none
  swapped        | "It’s back to front."           | "WEI/CHEN MR"               | "Chen/Wei"                    | none
  cut            | "The end is missing."           | "FEATHERSTONEHAUGH/ALEXAND" | "Featherstonehaugh/Alexandra" | none
  typo           | "I must have mistyped it."      | "MUELER/JURGNE DR"          | "Müller/Jürgen"               | none
  married        | "I’ve married since I booked."  | "BYRNE/SIOBHAN MISS"        | "Okafor/Siobhán"              | none
  single         | "I only have one name."         | "SUKARMI/FNU"               | "Sukarni/"                    | none
  creeping       | "It’s just one more letter."    | "HILL/DANILA"               | "Will/Danila"                 | "HALL/DANIEL"
  stranger       | "My brother is going instead."  | "NOVAK/TOM"                 | "Novak/Ian"                   | none
  family         | "There are four of us."         | "SMYTH/JOHN MR; SMYTH/ANNA MRS; SMITH/MARIO MSTR; SMITH/MARIA MISS" | "Smith/John; Smith/Anna; Smith/Maria" | none
}

pub fn Sample.party(self) -> Party {
  passports = @passport.split(';').list()
  var forms = List<Form>()
  for at, booked in @booked.split(';').list() {
    forms.push(Form {
      booked: Typed.from_line(booked),
      passport: Typed.from_line(passports.get(at) else ""),
    })
  }

  if @original is some(original) {
    (forms[0].was_changed, forms[0].original) = (true, Typed.from_line(original))
  }

  Party.of(forms)
}
