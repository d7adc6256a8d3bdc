// Runs a few threads through barriers in every possible order, with faults at every step.

import ./explorer { Faults }
import ./scripts { Script, explore_scripts, objects }

test "a barrier lets nobody through early, leaves nobody behind and names each round's last" {
  barrier = each(objects.barriers)
  twice = Script { calls: [:arrive(barrier), :arrive(barrier)] }
  explore_scripts([twice, twice, twice], Faults { interruptions: 1 })
}

test "no death lets anyone through a barrier early, or leaves anyone behind" {
  barrier = each(objects.barriers)
  twice = Script { calls: [:arrive(barrier), :arrive(barrier)] }
  explore_scripts([twice, twice, twice], Faults { kills: 2 })
}

test "two rounds that open at once leave nobody behind, even if both last threads are killed" {
  once = Script { calls: [:arrive(objects.barriers[0])] }
  explore_scripts([once, once, once, once], Faults { kills: 2 })
}
