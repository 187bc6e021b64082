// The rounds that several subjects' tests start from.
import json
import ./helpers { Entry, Round, flat, line, set_up }

// A round that's ready to close. Dan trusts Rita three times as much as Raj, and Dee trusts only
// Raj. Every name starts with `prefix`, so that one server can have several of these.
pub fn spring(prefix: Str = "") -> Round {
  (rita, raj) = ("{prefix}rita", "{prefix}raj")
  set_up(
    chair: "{prefix}chair",
    applicants: [
      Entry { name: "{prefix}Pantry", curves: [(rita, line(9, 0, 90_000))] },
      Entry { name: "{prefix}Clinic", minimum: 1_000, curves: [(raj, line(5, 0, 2_500))] },
      Entry { name: "{prefix}Theater", minimum: 50_000, curves: [(raj, flat(9, 90_000))] },
    ],
    pledges: [
      ("{prefix}dan", 4_000, json.object().put(rita, 3).put(raj, 1).finish()),
      ("{prefix}dee", 2_001, json.object().put(raj, 1).finish()),
    ],
  )
}

// Rita draws only the pantry, and Raj only the clinic. Neither curve runs out.
pub fn split_round(pledges: [(Str, Int, Str)]) -> Round {
  set_up(
    applicants: [
      Entry { name: "Pantry", curves: [("rita", flat(5, 200_000_000))] },
      Entry { name: "Clinic", curves: [("raj", flat(5, 200_000_000))] },
    ],
    pledges: pledges,
  )
}

// An applicant for which only Rita draws a curve, flat at `value` up to `reach`.
pub fn bid(name: Str, minimum: Int = 0, value: Int, reach: Int) -> Entry {
  Entry { name, minimum, curves: [("rita", flat(value, reach))] }
}

// Dan pledges `funds`, and trusts only Rita.
pub fn town(funds: Int, applicants: [Entry]) -> Round {
  set_up(applicants: applicants, pledges: [("dan", funds, `{"rita":1}`)])
}

// Rita values the clinic above the pantry, and each up to $10,000.
pub fn pantry_and_clinic() -> List<Entry> {
  [bid("Pantry", value: 5, reach: 1_000_000), bid("Clinic", value: 9, reach: 1_000_000)]
}
