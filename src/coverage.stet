// How much of a basket some restricted money can pay for, which is a maximum flow. Money runs from
// the source to each payer, from there to the goods that it may buy, and on to the sink.
import graph
import ./money { Cents }

const source = 0
const sink = 1
const first_payer = 2

// More than any basket costs, so an edge of this capacity never fills.
pub const unlimited: u32 = u32.max_value()

// The network's edges are one for each payer, then the links, then one for each of the goods.
pub type Coverage {
  network: graph.Network,
  payer_count: Size,
  links: List<Link>,
  goods: List<Text>,
  later_capacities: List<u32>,  // Those of every edge after the payers' own.
}

data Link { payer: Size, goods: Text }

// What one payer spends on one category of goods.
pub data Route { payer: Size, goods: Text, amount: Cents }

// `buys` has what each payer may buy, and `costs` has what the basket's goods cost, by category.
pub fn Coverage.new(buys: [List<Text>], costs: Map<Text, Cents>) -> Coverage {
  goods = costs.keys()
  first_goods = first_payer + buys.size
  var nodes = Map<Text, Int>()
  for at, name in goods { nodes[name] = first_goods + at }

  var edges = List.filled_by(buys.size, payer => (source, first_payer + payer))
  var links = List<Link>()
  for payer, allowed in buys {
    for name in allowed {
      node = nodes.get(name) else continue
      edges.push((first_payer + payer, node))
      links.push(Link { payer, goods: name })
    }
  }

  var later_capacities = List.filled(links.size, unlimited)
  for at, cost in costs.values() {
    edges.push((first_goods + at, sink))
    later_capacities.push(u32(cost))
  }

  network = graph.Network.from_edges(first_goods + goods.size, edges)
    else panic("every edge joins two of the nodes")
  Coverage { network, payer_count: buys.size, links, goods, later_capacities }
}

// How many edges there are, which is roughly the work of finding a flow.
pub fn Coverage.size(self) -> Size { @network.edge_count }

// The most of the basket that can be paid for, if each payer has this much.
pub fn Coverage.covered(self, amounts: [Int]) -> Int {
  @flow(amounts).edge_flows[..@payer_count].sum(spent => Int(spent))
}

// One way to pay for that much.
pub fn Coverage.routes(self, amounts: [Int]) -> List<Route> {
  flow = @flow(amounts)
  var routes = List<Route>()
  for at, link in @links {
    amount = Int(flow.edge_flows[@payer_count + at])
    if amount > 0 {
      routes.push(Route { payer: link.payer, goods: link.goods, amount })
    }
  }

  routes
}

// The goods that keep any more from being paid for: everyone who may buy them has spent all that
// they have on them. They're the far side of a minimum cut.
pub fn Coverage.scarce_goods(self, amounts: [Int]) -> Set<Text> {
  flow = @flow(amounts)
  var scarce = Set<Text>()
  for at, name in @goods {
    if not flow.is_source_side[first_payer + @payer_count + at] { scarce.add(name) }
  }

  scarce
}

fn Coverage.flow(self, amounts: [Int]) -> graph.Flow {
  require amounts.size == @payer_count

  // A payer with more than `unlimited` can't spend the rest, since no basket costs that much.
  capacities = amounts.map(amount => u32(min(amount, unlimited))) + @later_capacities
  @network.max_flow(source, sink, capacities)
}
