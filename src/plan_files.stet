// A plan on its way from a folder to the checker.
import ./plan_format { spells }
import ./plans { Plan, Problem }

// Only `parse` makes one, so whatever reaches the checker came from a finished file.
pub type PlanFile {
  pub readonly path: Text,
  pub readonly plan: Frozen<Plan>,
  pub readonly contents: ProofOnly<List<u8>>,
}
  claim spells(@contents, @plan)

pub fn PlanFile.parse(take path: Text, contents: [u8]) -> PlanFile fails Problem {
  claim if succeeds { result.contents == contents }
  claim every plan: Plan {
    if spells(contents, plan) { succeeds }
  }

  PlanFile { path, plan: Frozen.of(plans.parse(contents)), contents: proof_only(contents) }
}
