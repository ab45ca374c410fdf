// The kinds of corporate action.

pub table Event | title: Str {
  dividend      | "dividend"
  split         | "split"
  reverse_split | "reverse split"
  merger        | "merger"
  spinoff       | "spinoff"
  rights_issue  | "rights issue"
}
