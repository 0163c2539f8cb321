// A long price list has few different capacities, so each of those is tallied only once.
import ./amounts { Amount, Resource }
import ./catalog { Machine }

pub type Headroom = Int where 0 <= it <= 1_000_000, "has to be from 0 to 1,000,000"

// One resource's different capacities, from the smallest up. A position among them is a rung. Every
// server may have its own headroom, so the lists that don't depend on that are shared.
pub data Ladder {
  capacities: Frozen<List<Amount>>,  // the highest load that each rung can carry
  comfortable: List<Amount>,         // the highest load that leaves it the requested headroom
  rungs: Frozen<List<Size>>,         // the rung of each size in the price list
} where comfortable.size == capacities.size and capacities.is_sorted() and comfortable.is_sorted()

// Each size's rung has its own capacity, and a load is comfortable there exactly when it would
// still fit with the headroom added.
pub spec fn Ladder.is_for(
  self,
  machines: [Machine],
  resource: Resource,
  headroom: Headroom,
) -> Bool {
  @rungs.size == machines.size and every at, machine in machines {
    rung = @rungs[at]
    rung < @capacities.size
      and @capacities[rung] == machine.capacity(resource)
      and every load: Amount {
        (load <= @comfortable[rung])
          == (load * (100 + headroom) <= machine.capacity(resource) * 100)
      }
  }
}

pub fn Ladder.of(machines: [Machine], resource: Resource, headroom: Headroom) -> Ladder {
  claim result.is_for(machines, resource, headroom)

  var capacities = machines.map(machine => machine.capacity(resource)).sorted()
  capacities.dedup()
  rungs: List<Size> =
    machines.map(machine => capacities.partition_point(it => it < machine.capacity(resource)))

  Ladder.new(Frozen.of(capacities), Frozen.of(rungs), headroom)
}

fn Ladder.new(
  take capacities: Frozen<List<Amount>>,
  take rungs: Frozen<List<Size>>,
  headroom: Headroom,
) -> Ladder {
  // allow(slow-guard): a run makes at most three ladders for each server.
  Ladder { capacities, comfortable: capacities.map(it => comfortable_load(it, headroom)), rungs }
}

fn comfortable_load(capacity: Amount, headroom: Headroom) -> Amount {
  claim every load: Amount {
    (load <= result) == (load * (100 + headroom) <= capacity * 100)
  }

  i32(Int(capacity) * 100 / (100 + headroom))
}

// They're in the order of `Resource.all`.
pub type Ladders = [Ladder; 3]

pub spec fn are_for(ladders: Ladders, machines: [Machine], headroom: Headroom) -> Bool {
  every resource: Resource { ladders[Int(resource)].is_for(machines, resource, headroom) }
}

pub fn for_each_resource(machines: [Machine], headroom: Headroom) -> Ladders {
  claim are_for(result, machines, headroom)

  [
    Ladder.of(machines, :cpu, headroom),
    Ladder.of(machines, :memory, headroom),
    Ladder.of(machines, :disk, headroom),
  ]
}

pub fn with_headroom(ladders: Ladders, headroom: Headroom) -> Ladders {
  claim every machines: [Machine] {
    every earlier: Headroom {
      if are_for(ladders, machines, earlier) { are_for(result, machines, headroom) }
    }
  }

  [
    Ladder(ladders[0].capacities, ladders[0].rungs, headroom),
    Ladder(ladders[1].capacities, ladders[1].rungs, headroom),
    Ladder(ladders[2].capacities, ladders[2].rungs, headroom),
  ]
}
