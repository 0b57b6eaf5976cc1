// Refuses a new name for a peer group. Protection would take each of its hotels to have moved to an
// empty group, and pay for first place there.

import time { Year }
import ./matched_results
import ./mistakes { group_in, is_rename, keep_names, one_stays, rows_given }
import ./problem { Problem }
import ./results { Figures }
import ./units { Name }

// Each hotel's group in each year, as it last stood.
type Groups = Map<(Year, Text), Name>

spec fn are_groups_of(groups: Groups, rows: [Figures]) -> Bool {
  every key: (Year, Text) { groups.get(key) == group_in(rows, key.1, key.0) }
}

// The earlier restatements have to be in order of day.
pub fn refuse_renames(
  original: [Figures],
  earlier: [results.EarlierRestatement],
  restated: [Figures],
) {
  claim if succeeds { mistakes.rename_no_group(original, earlier, restated) }
  claim if fails problem { is_any_rename(problem, original, earlier, restated) }

  var groups = Groups()
  record(edit groups, original, proof_only([]))
  for done, restatement in earlier {
    invariant are_groups_of(groups, rows_given(original, earlier[..done]))
    invariant every at in 0..done {
      keep_names(rows_given(original, earlier[..at]), earlier[at].results)
    }

    spec before = rows_given(original, earlier[..done])
    refuse_rename(groups, restatement.results, proof_only(before)) catch problem {
      fail Problem.earlier_refused(restatement.day, problem)
    }

    record(edit groups, restatement.results, proof_only(before))
  }

  refuse_rename(groups, restated, proof_only(rows_given(original, earlier)))
}

// Today's restatement, or an earlier one on the day that the problem names, really has that rename.
spec fn is_any_rename(
  problem: Problem,
  original: [Figures],
  earlier: [results.EarlierRestatement],
  restated: [Figures],
) -> Bool {
  is_rename(problem, rows_given(original, earlier), restated) or any at, one in earlier {
    problem is :earlier_refused(day, cause)
      and day == one.day
      and is_rename(cause, rows_given(original, earlier[..at]), one.results)
  }
}

fn record(edit groups: Groups, rows: [Figures], before: ProofOnly<[Figures]>) {
  proved require are_groups_of(groups, before)

  claim are_groups_of(groups, before + rows)

  for done, row in rows {
    invariant are_groups_of(groups, before + rows[..done])

    groups[(row.year, row.hotel)] = row.peer_group
  }
}

fn refuse_rename(groups: Groups, rows: [Figures], before: ProofOnly<[Figures]>) {
  proved require are_groups_of(groups, before)

  claim if succeeds { keep_names(before, rows) }
  claim if fails problem { is_rename(problem, before, rows) }

  stayed = rows.filter(row => groups.get((row.year, row.hotel)) == row.peer_group)
  kept = Set.of(stayed.map(row => (row.year, row.peer_group)))
  prove every year: Year {
    every group: Name {
      kept.has((year, group)) == one_stays(group, year, before, rows)
    }
  }

  for done, row in rows {
    invariant every seen in rows[..done] {
      if groups.get((seen.year, seen.hotel)) is some(was) {
        kept.has((seen.year, was)) or kept.has((seen.year, seen.peer_group))
      }
    }

    was = groups.get((row.year, row.hotel)) else continue
    if not kept.has((row.year, was)) and not kept.has((row.year, row.peer_group)) {
      fail Problem.renamed_group(row.year, was, row.peer_group)
    }
  }
}
