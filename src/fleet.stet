// The listed servers, with all that's known of them before any sample is read, and their advice.
import parallel
import ./advice { Advice, Policy }
import ./catalog { Machine, Money, Server }
import ./histories { Histories }
import ./history { History, Interval }
import ./ladder { Headroom }
import ./recorder { Method, Methods }

pub type Fleet {
  pub readonly machines: List<Machine>,
  pub readonly servers: List<Server>,
  policies: List<Policy>,  // one for each server
  pub readonly methods: Methods,
}
  claim are_methods_for(@methods, @machines, @policies)

// Each server's samples are tallied against these machines, with its own headroom.
spec fn are_methods_for(methods: Methods, machines: [Machine], policies: [Policy]) -> Bool {
  every at, policy in policies {
    ladder.are_for(methods.for_server(at).ladders, machines, policy.headroom)
  }
}

// The servers that have the usual headroom share one method.
pub fn Fleet.new(
  take machines: List<Machine>,
  take servers: List<Server>,
  take policies: List<Policy>,
  usual_headroom: Headroom,
  interval: Interval,
  has_details: Bool,
) -> Fleet {
  require policies.size == servers.size

  ladders = ladder.for_each_resource(machines, usual_headroom)
  var methods = Methods(Method { ladders, interval, has_details })
  for at, policy in policies {
    invariant ladder.are_for(methods.usual.ladders, machines, usual_headroom)
    invariant every server, each in policies {
      ladder.are_for(
        methods.for_server(server).ladders,
        machines,
        if server < at { each.headroom } else { usual_headroom },
      )
    }

    if policy.headroom != usual_headroom { methods.set_headroom(at, policy.headroom) }
  }

  Fleet { machines, servers, policies, methods }
}

// All that the report needs to know of one server.
pub data Outcome { server: read Server, history: read History, policy: read Policy, advice: Advice }

pub fn Outcome.size_after(self) -> Size { @advice.size_after(@server.current) }

pub fn Fleet.advise(self, histories: Histories) -> List<Outcome> {
  proved require histories.are_true(@servers.size, @methods)

  parallel.filled_by(@servers.size, at => Outcome {
    server: @servers[at],
    history: histories.by_server[at],
    policy: @policies[at],
    advice: @advice_for(at, histories, @policies[at]),
  })
}

// Each server keeps its own headroom and tolerance, and the least saving still applies.
pub fn Fleet.cost_with_every_size(self, histories: Histories) -> Money {
  proved require histories.are_true(@servers.size, @methods)

  prices = parallel.filled_by(@servers.size, at => {
    unlimited = Policy { ..@policies[at], allowed: Frozen.of(List.filled(@machines.size, true)) }
    @machines[@advice_for(at, histories, unlimited).size_after(@servers[at].current)].price
  })

  var cost: Money = 0
  for price in prices { cost += price }
  cost
}

fn Fleet.advice_for(self, server: Size, histories: Histories, policy: Policy) -> Advice {
  proved require histories.are_true(@servers.size, @methods)
  proved require server < @policies.size, policy.headroom == @policies[server].headroom

  advice.advise(
    histories.by_server[server],
    @machines,
    @methods.for_server(server),
    @servers[server].current,
    policy,
    histories.samples_of(server),
  )
}
