// A win in a wood's contest, which is the only thing that a trophy is given for.
import ../rules/contest { Contest }
import ../rules/wood { Wood }
import ./meet { rivals_in }

// Whoever makes a Win has to prove that there was such a contest.
pub type Win { pub readonly wood: Wood, contest: ProofOnly<Contest> }
  claim @contest.is_won() and @contest.wood == @wood and @contest.has_rivals(rivals_in(@wood))

pub fn Win.from(contest: Contest) -> Win? {
  proved require contest.has_rivals(rivals_in(contest.wood))
  claim result?.wood == (if contest.is_won() { some(contest.wood) } else { none })

  if contest.is_won() { Win { wood: contest.wood, contest: proof_only(contest) } } else { none }
}
