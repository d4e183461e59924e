// Stands in for a restore, in the tests that have no files.
import ./catalog { Database }
import ./damage { Finding }
import ./member { Outcome, Plan }

// Blames each piece of the plan whose file is a word of `bad_files`.
pub fn blame_all(plan: Plan, database: Database, bad_files: Str) -> Outcome {
  bad_steps = plan.steps.filter(step => bad_files.words().has(database.pieces[step.piece].file))
  if bad_steps.is_empty() { return :verified }
  :damaged(bad_steps.map(step => Finding { piece: step.piece, damage: :wrong_checksum }))
}

// Blames only the first of those pieces, as a restore does if they were written wrong.
pub fn blame_first(plan: Plan, database: Database, bad_files: Str) -> Outcome {
  :damaged(found) = blame_all(plan, database, bad_files) else return :verified
  :damaged([found[0]])
}
