// The terms that the claims use. None of this is built into the program.
import ./protocol { Link }

pub spec fn are_within(links: [Link], event_count: Int) -> Bool {
  every link in links { link.earlier < event_count and link.later < event_count }
}

// Every link into an event comes before every link out of it.
pub spec fn are_in_order(links: [Link]) -> Bool {
  every j in 0..links.size {
    every i in 0..j + 1 { links[j].later != links[i].earlier }
  }
}

// Each link of the chain is one of `links`, and leads to the next.
pub spec fn is_chain(chain: [Link], links: [Link]) -> Bool {
  (every link in chain { links.has(link) })
    and every at in 1..chain.size { chain[at - 1].later == chain[at].earlier }
}

pub spec fn is_cycle(chain: [Link], links: [Link]) -> Bool {
  is_chain(chain, links) and chain.size > 0 and chain[chain.size - 1].later == chain[0].earlier
}
