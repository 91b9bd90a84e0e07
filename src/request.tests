// One search in a random script, as churn.tests draws it and judge.tests judges it.

type TimeLimit = Int where 1 <= it <= 1000
type Count = Int where 1 <= it <= 12

// An end that's none is open.
pub type Sought<Name> = range(low: Name?, high: Name?, first: Count?) | nearest(target: Name)

// It's drawn with numbers for its names, since who's running is only known as the script goes on.
pub data Request<Name> { sought: Sought<Name>, from: Name? = none, within: TimeLimit? = none }

pub fn Request.first(self) -> Count? {
  if @sought is :range(_, _, first) { first } else { none }
}

// The words that a search's line and its heading both begin with.
pub fn command(sought: Sought<Text>) -> Text {
  match sought {
    :range(low, high, first) => {
      option = first.map(count => " first {count}") else ""
      "range {low else "*"} {high else "*"}{option}"
    }
    :nearest(target) => "nearest {target}"
  }
}

pub fn script_line(request: Request<Text>) -> Text {
  from = request.from.map(origin => " from {origin}") else ""
  within = request.within.map(ticks => " within {ticks}") else ""
  "{command(request.sought)}{from}{within} &"
}
