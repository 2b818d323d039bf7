// The question before a boat leaves the line, whether its skipper or the crew takes it off.
import widgets/dialog

pub fn confirm_leaving(boat_name: Str) -> Bool {
  await dialog.confirm(
    "Take {boat_name} off the line?",
    detail: "The boats behind come forward. It can reserve again, at the back.",
    accept: "Take it off",
    is_destructive: true,
  )
}
