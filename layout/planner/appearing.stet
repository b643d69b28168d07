// Finds a side for a hidden tag to appear on.

part of planner

// A hidden tag can appear on any side.
fn Planner.plan_appearance(self, target: Target, taken: RectIndex) -> Plan {
  claim @is_appearance(result, target, taken)
  claim if @foresees_contact(result) {
    @is_shut_out(target, taken)
  } else {
    @is_free(result.way, taken)
  }

  look_ahead = @options.look_ahead.float_seconds()
  var plans = Side.all.map(side => {
    @try_way(Way.resting_on(side, target, @options), @options.spacing, :any_by(look_ahead))
  })

  loop {
    invariant plans.size == Side.all.size and every place, plan in plans {
      Int(plan.way.route.goal) == place and @is_appearance(plan, target, taken)
    }

    clear = Side.all.filter(side => not @foresees_contact(plans[Int(side)]))
    if clear.is_empty() {
      prove every side: Side {
        plans[Int(side)].contact is some(contact)
          and @obstructs(
            contact.rival,
            Way.resting_on(side, target, @options),
            need_to_show(false, @options),
            taken,
          )
      }

      latest = plans.find_max_by(
        plan => (plan.clear_time(), -plan.way.route.goal.steps_from(@options.preferred_side))
      ) else panic("there's a plan for each side")
      return plans.swap_remove(latest)
    }

    choice = clear.find_min_by(
      side => (@drawbacks(plans[Int(side)]), side.steps_from(@options.preferred_side))
    ) else panic("a side is clear")
    best = Int(clear[choice])

    // Far from the origin, rounding can make more than a touch of what the forecast took for one.
    // Another side may still be free.
    core = core_of(plans[best].way.rect())
    rival = @rival_over(core, taken) else return plans.swap_remove(best)
    plans[best].contact = Contact { time: 0.0, rival }
  }
}

spec fn Planner.is_appearance(self, plan: Plan, target: Target, taken: RectIndex) -> Bool {
  identical(plan.way, Way.resting_on(plan.way.route.goal, target, @options))
    and identical(plan.course, course_of(plan.way, @options))
    and not plan.clear_time().is_nan()
    and if @foresees_contact(plan) and plan.contact is some(contact) {
      @obstructs(contact.rival, plan.way, need_to_show(false, @options), taken)
    }
}

spec fn Planner.is_free(self, way: Way, taken: RectIndex) -> Bool {
  is_vacant(core_of(way.rect()), taken, @obstacles.all)
}
