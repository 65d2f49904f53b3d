// Shows that a node's followers are the steps that a walk can take from it.
part of links

proof fn Links.own_followers_are_steps(self, tree: Tree, node: Int) {
  require @fit(tree), 0 <= node < tree.size()

  spec own = @own_followers(tree, node)
  claim @are_steps(tree, node, own)
  claim if tree.constant_of(node) is some(constant) {
    every each in own { tree.rank_of(each) >= tree.rank_of(constant) }
  }

  @fit_at(tree, node)
  children = tree.children_of(node)
  links = @links_of(node)

  prove every link in links {
    @next(tree, node, link.rank) == Int(link.target)
      and if tree.constant_of(node) is some(constant) { link.rank >= tree.rank_of(constant) }
  }

  size = children.end - children.start
  prove every i in size..own.size { own[i] == links[i - size].target }
}

proof fn Links.followers_are_steps(self, tree: Tree, node: Int) {
  require @fit(tree), 0 <= node < tree.size()
  decreases tree.size() - node
  claim @are_steps(tree, node, @followers_of(tree, node))

  @own_followers_are_steps(tree, node)
  if tree.constant_of(node) is some(constant) {
    @followers_are_steps(tree, constant)
    prove every each in @followers_of(tree, constant) {
      tree.rank_of(each) < tree.rank_of(constant) and @next(tree, node, tree.rank_of(each)) == each
    } by {
      @next_is_commoner(tree, constant, tree.rank_of(each))
    }
  }
}

proof fn Links.step_is_a_follower(self, tree: Tree, node: Int, rank: Rank) {
  require @fit(tree), 0 <= node < tree.size()
  decreases tree.size() - node
  claim if @next(tree, node, rank) is some(next) {
    @followers_of(tree, node).has(next) and tree.rank_of(next) == rank
  }

  @fit_at(tree, node)
  @next_by_cases(tree, node, rank)
  children = tree.children_of(node)
  own = @own_followers(tree, node)
  if tree.child_of(node, rank) is some(child) { prove own[child - children.start] == child }

  if tree.constant_of(node) is some(constant) { @step_is_a_follower(tree, constant, rank) }
}

proof fn Links.followers_are_few(self, tree: Tree, node: Int) {
  require @fit(tree), 0 <= node < tree.size()
  claim @followers_of(tree, node).size <= 1 << 32

  @followers_are_steps(tree, node)
  pigeonhole_in_range(@followers_of(tree, node), each => Int(tree.rank_of(each)), 0, 1 << 32)
}
