// The call that the agent is on. It's never saved or sent, since it holds passport details.
import ./rules/form { Form, Typed }
import ./rules/interview { conduct }

pub var form = Form {}

pub live call = @form.call()
pub live interview = @call.map(it => conduct(it))

pub fn set_booked(typed: Typed) { @form.booked = typed }

pub fn set_passport(typed: Typed) { @form.passport = typed }
