// The kinds of corporate action, and the roles that their dates play.

pub table Event | title: Str {
  dividend      | "dividend"
  split         | "split"
  reverse_split | "reverse split"
  merger        | "merger"
  spinoff       | "spinoff"
  rights_issue  | "rights issue"
}

pub type Role = announcement | record | ex | payment
