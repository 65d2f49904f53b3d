// Lists the followers of each of a list of sets, which are the popular sets with one more item.

must only panic explicitly

import parallel

import ./jobs { are_starts }
import ./links { Follower, Links }
import ./ranking { Rank }
import ./tree { Tree, root }

const sets_per_chunk = 10_000

// A leader's followers are in rising ranks from `starts[leader]`.
internal type Level { internal readonly sets: List<Follower>, internal readonly starts: List<Int> }
  claim are_groups(@sets, @starts)

spec fn are_groups(sets: [Follower], starts: [Int]) -> Bool {
  opaque

  are_starts(starts, sets.size) and are_groups_up_to(sets, starts, starts.size - 1)
}

spec fn are_groups_up_to(sets: [Follower], starts: [Int], end: Int) -> Bool {
  require are_starts(starts, sets.size), 0 <= end < starts.size

  (every at in 0..starts[end] {
    sets[at].leader < end and starts[sets[at].leader] <= at < starts[Int(sets[at].leader) + 1]
  })
    and every later in 0..starts[end] {
      every earlier in 0..later {
        sets[earlier].leader != sets[later].leader or sets[earlier].rank < sets[later].rank
      }
    }
}

// The sets are each step that a walk can take from one of the leaders, and nothing else.
internal spec fn Level.follows(self, tree: Tree, links: Links, leaders: [Follower]) -> Bool {
  opaque

  @starts.size == leaders.size + 1
    and (every set in @sets { is_led(set, tree, links, leaders) })
    and every leader in 0..leaders.size { has_steps(@sets, tree, links, leaders, leader) }
}

internal spec fn is_led(set: Follower, tree: Tree, links: Links, leaders: [Follower]) -> Bool {
  set.leader < leaders.size and links.is_follower(tree, leaders[set.leader].node, set)
}

spec fn has_steps(
  sets: [Follower],
  tree: Tree,
  links: Links,
  leaders: [Follower],
  leader: Int,
) -> Bool {
  require 0 <= leader < leaders.size

  every rank: Rank {
    links.next(tree, leaders[leader].node, rank) is none
      or any set in sets { set.leader == leader and set.rank == rank }
  }
}

// Returns none if there are more than `budget`.
internal fn Level.after(tree: Tree, links: Links, leaders: [Follower], budget: Int) -> Level? {
  proved require links.fit(tree) and every leader in leaders { leader.node < tree.size() }
  proved require leaders.size <= u32.max_value() and 0 <= budget <= u32.max_value()
  claim never panics
  claim terminates
  claim if result is some(level) {
    level.follows(tree, links, leaders)
      and level.starts.size == leaders.size + 1
      and level.sets.size <= budget
      and every set in level.sets { set.node < tree.size() }
  }

  starts = try follower_starts(tree, links, leaders, budget)
  var sets = List.filled(starts[leaders.size], Follower {})
  parallel.parts(edit sets, starts, (leader, edit part) => {
    invariant are_groups_up_to(sets, starts, leader)
    invariant every at in 0..starts[leader] { is_led(sets[at], tree, links, leaders) }
    invariant every done in 0..leader {
      links.are_followers(tree, leaders[done].node, sets[starts[done]..starts[done + 1]])
    }

    list_in_order(tree, links, leaders[leader].node, u32(leader), edit part)
  })

  proof unfold are_groups(sets, starts)
  prove every leader in 0..leaders.size { has_steps(sets, tree, links, leaders, leader) } by {
    group = sets[starts[leader]..starts[leader + 1]]
    unfold links.are_followers(tree, leaders[leader].node, group)
    prove every at, set in group { sets[starts[leader] + at] == set and set.leader == leader }
  }

  level = Level { sets, starts }
  proof unfold level.follows(tree, links, leaders)
  level
}

inline fn list_in_order(tree: Tree, links: Links, from: Size, leader: u32, edit list: [Follower]) {
  proved require links.fit(tree) and from < tree.size()
  proved require list.size == links.followers_of(tree, from).size
  claim never panics
  claim terminates
  claim links.are_followers(tree, from, list)
  claim every each in list {
    each.leader == leader and links.is_follower(tree, from, each)
  }

  claim every later in 0..list.size {
    every earlier in 0..later { list[earlier].rank < list[later].rank }
  }

  // Children come rarest first, so this is all that it takes unless there are links.
  links.list_followers(tree, from, leader, edit list)
  list.reverse()
  prove links.are_followers(tree, from, list)
  if not list.is_sorted_by(each => each.rank) { list.sort_by(each => each.rank) }
}

// Returns where each set's followers would start in one list, unless that's longer than `budget`.
fn follower_starts(tree: Tree, links: Links, sets: [Follower], budget: Int) -> List<Int>? {
  proved require links.fit(tree) and every set in sets { set.node < tree.size() }
  proved require sets.size <= u32.max_value() and 0 <= budget <= u32.max_value()
  claim never panics
  claim terminates
  claim if result is some(starts) {
    starts.size == sets.size + 1
      and are_starts(starts, starts[sets.size])
      and starts[sets.size] <= budget
      and every i, set in sets {
        starts[i + 1] - starts[i] == links.followers_of(tree, set.node).size
      }
  }

  // Once a chunk is over the budget, the rest of it isn't counted.
  var sizes = List.filled(sets.size, 0)
  sizes.parallel_chunks(sets_per_chunk, (first, edit chunk) => {
    invariant every i in 0..min(first, sets.size) {
      sizes[i] > budget or sizes[i] == links.followers_of(tree, sets[i].node).size
    }

    var total = 0
    for i in 0..chunk.size {
      invariant every done in 0..i {
        chunk[done] > budget
          or chunk[done] == links.followers_of(tree, sets[first + done].node).size
      }

      if total <= budget {
        chunk[i] = links.follower_count(tree, sets[first + i].node)
        total += chunk[i]
      } else {
        chunk[i] = total
      }
    }
  })

  var starts: List<Int> = [0]
  starts.reserve(sizes.size)
  for i, size in sizes {
    invariant starts.size == i + 1 and are_starts(starts, starts[i]) and starts[i] <= budget
    invariant every done in 0..i {
      starts[done + 1] - starts[done] == links.followers_of(tree, sets[done].node).size
    }

    if size > budget - starts[i] { return none }
    starts.push(starts[i] + size)
  }

  starts
}

internal fn Level.into_sets(take self) -> List<Follower> { take @sets }

internal proof fn Level.is_grouped(self) {
  claim are_starts(@starts, @sets.size) and are_groups_up_to(@sets, @starts, @starts.size - 1)
  claim every leader in 0..@starts.size - 1 {
    every at in @starts[leader]..@starts[leader + 1] { @sets[at].leader == leader }
  }
}

internal proof fn Level.set_at(self, tree: Tree, links: Links, leaders: [Follower], at: Int) {
  require @follows(tree, links, leaders), 0 <= at < @sets.size
  claim is_led(@sets[at], tree, links, leaders)
}

internal proof fn Level.has_step(
  self,
  tree: Tree,
  links: Links,
  leaders: [Follower],
  leader: Int,
  rank: Rank,
) {
  require @follows(tree, links, leaders), 0 <= leader < leaders.size
  claim links.next(tree, leaders[leader].node, rank) is none
    or any set in @sets { set.leader == leader and set.rank == rank }
}
