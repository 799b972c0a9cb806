// What the tests keep in maps, and what their closures fail with.

// It can't be copied.
pub unique type Ticket { pub number: Int, pub text: Text = "" }

pub data Refused {}
