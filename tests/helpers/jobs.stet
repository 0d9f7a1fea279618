// Rules for giving jobs to as many slots. This isn't a .tests file, since test/slots.stet uses it.
import ant_colony { Offer, Rules }

// A piece is (slot, job), or else (0, job).
pub data Jobs { count: Size, names_slots: Bool }
pub data Plan { slot: Int = 0, jobs_left: List<Int>, distance: Int = 0 }

pub Jobs is Rules<(Int, Int)> {
  fn start(self) -> Plan { Plan { jobs_left: List.filled_by(@count, job => job) } }

  fn offers(self, plan: Plan) -> List<Offer<(Int, Int)>> {
    slot = if @names_slots { plan.slot } else { 0 }
    plan.jobs_left.map(job => Offer<(Int, Int)> { piece: (slot, job) })
  }

  fn add(self, edit plan: Plan, piece: (Int, Int)) {
    plan.distance += (plan.slot - piece.1).abs()
    plan.slot += 1
    plan.jobs_left.retain(job => job != piece.1)
  }

  fn cost(self, plan: Plan) -> F64? { F64(plan.distance) }
}
