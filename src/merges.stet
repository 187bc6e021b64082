// The route that merges an applicant that was entered twice.
import error
import json { Json }
import server/http { Request, Response, SignedIn }
import server/private_rows { Private }
import server/verbs { Verbs }
import ./access
import ./applicants { is_seated_curve }
import ./state { database, Drawing, State }

pub fn add_routes(edit router: http.Router<Text>) {
  router.write("POST /rounds/:round/applicants/:applicant/merge", merge)
}

data Merger is Json { duplicate: Text }

fn merge(
  caller: SignedIn<Text>,
  request: Request,
  round: Str,
  applicant: Str,
  merger: Merger,
) -> Response {
  database.write(request, caller, (state, tx) => {
    access.writer_for(state, tx, round).must_be(:committee)
    if merger.duplicate == applicant {
      fail error.bad_request("an applicant can't be merged into itself")
    }

    state.must_have_applicant(round, applicant)
    state.must_have_applicant(round, merger.duplicate)
    state.must_be_open(round)
    merge_entries(edit state, round, applicant, merger.duplicate)
    kept = state.applicants.get((round, applicant)) else panic("a merge keeps this entry")
    http.json_of(200, applicants.describe(state, round, applicant, kept))
  })
}

// Gives `kept` the curves and conflicts that only `duplicate` has, and then removes `duplicate`. A
// curve that's 0 throughout gives way to one that isn't.
fn merge_entries(edit state: State, round: Str, kept: Str, duplicate: Str) {
  require kept != duplicate

  // The duplicate goes, and every other applicant stays as it was, including the kept one.
  claim state.applicants.row((round, duplicate)) is none
  claim state.applicants.differs_only_at(old state.applicants, (round, duplicate))

  // Whatever their roles, everyone ends with one of their own two curves, unaltered.
  claim every member: Text {
    if state.seats.row((round, member)) is not none {
      state.curves.row((round, member, duplicate)) is none
        and state.curves.row((round, member, kept))
          == merged_curve(old state, round, member, kept, duplicate)
    }
  }

  // Nobody who saw value in either entry is left seeing none.
  claim every member: Text {
    if state.seats.row((round, member)) is not none
        and (access.has_value((old state).curves.row((round, member, kept)))
          or access.has_value((old state).curves.row((round, member, duplicate)))) {
      access.has_value(state.curves.row((round, member, kept)))
    }
  }

  // No conflict is lost or made up, even for someone who has left the round.
  claim every reviewer: Text {
    state.conflicts.row((round, duplicate, reviewer)) is none
      and (state.conflicts.row((round, kept, reviewer)) is not none)
        == ((old state).conflicts.row((round, kept, reviewer)) is not none
          or (old state).conflicts.row((round, duplicate, reviewer)) is not none)
  }

  // Nothing else changes.
  claim every key: (Text, Text, Text) {
    if not is_seated_curve(state, key, round, kept)
        and not is_seated_curve(state, key, round, duplicate) {
      state.curves.row(key) == (old state).curves.row(key)
    }
  }

  claim every key: (Text, Text, Text) {
    if key.0 != round or (key.1 != kept and key.1 != duplicate) {
      state.conflicts.row(key) == (old state).conflicts.row(key)
    }
  }

  claim identical(state, State {
    ..old state,
    applicants: state.applicants,
    conflicts: state.conflicts,
    curves: state.curves,
  })

  copy_conflicts(edit state, round, kept, duplicate)
  copy_curves(edit state, round, kept, duplicate)
  applicants.remove_entry(edit state, round, duplicate)
}

// This doesn't go through the seats, since a conflict outlasts its reviewer's.
fn copy_conflicts(edit state: State, round: Str, kept: Str, duplicate: Str) {
  claim identical(state, State { ..old state, conflicts: state.conflicts })
  claim every key: (Text, Text, Text) {
    (key.0 == round
        and key.1 == kept
        and (old state).conflicts.row((round, duplicate, key.2)) is not none)
      or state.conflicts.row(key) == (old state).conflicts.row(key)
  }

  claim every reviewer: Text {
    if (old state).conflicts.row((round, duplicate, reviewer)) is not none {
      state.conflicts.row((round, kept, reviewer)) is not none
    }
  }

  conflicts = state.conflicts.all().under((round, duplicate)).to_list()
  for done, ((_, _, reviewer), conflict) in conflicts {
    invariant every i in 0..done {
      state.conflicts.row((round, kept, conflicts[i].0.2)) is not none
    }

    state.conflicts.put((round, kept, reviewer), conflict)
  }
}

// The curves are moved sealed. Anyone with a seat may have one, even if they aren't a reviewer now.
fn copy_curves(edit state: State, round: Str, kept: Str, duplicate: Str) {
  claim identical(state, State { ..old state, curves: state.curves })
  claim every key: (Text, Text, Text) {
    state.curves.row(key)
      == if is_seated_curve(state, key, round, kept) {
        merged_curve(old state, round, key.1, kept, duplicate)
      } else {
        (old state).curves.row(key)
      }
  }

  seats = state.seats.keys_in(:under(round))
  for done, (_, member) in seats {
    invariant every i in 0..done {
      state.curves.row((round, seats[i].1, kept))
        == merged_curve(old state, round, seats[i].1, kept, duplicate)
    }

    invariant every key: (Text, Text, Text) {
      state.curves.row(key) == (old state).curves.row(key)
        or (is_seated_curve(state, key, round, kept)
          and state.curves.row(key) == merged_curve(old state, round, key.1, kept, duplicate))
    }

    sealed = state.curves.get((round, member, duplicate)) else continue
    if state.curves.get((round, member, kept)) is some(own) and not access.gives_way(own, sealed) {
      continue
    }

    state.curves.put((round, member, kept), sealed)
  }
}

// The curve for the kept entry, unless there's none, or only the duplicate's has value.
spec fn merged_curve(
  state: State,
  round: Str,
  member: Str,
  kept: Str,
  duplicate: Str,
) -> Private<Drawing>? {
  own = state.curves.row((round, member, kept))
  other = state.curves.row((round, member, duplicate))
  if own is none or (access.has_value(other) and not access.has_value(own)) { other } else { own }
}
