type SmallId = u32 where it < 8
type SmallWord = u32 where it < 5

type Step =
  | push(SmallId, SmallWord)
  | pop(SmallWord)
  | remove(SmallId)
  | move(SmallWord, SmallWord, SmallId)

// The table has only two buckets, so the five words have to share them.
test "each word's queue behaves like a list" (steps: List<Step>) {
  var tasks = List.filled(8, Task {}), queues = Queues.new(2)
  var lists = List.filled(5, List<TaskId>())
  for step in steps {
    match step {
      :push(id, word) => if not lists.any(list => list.has(id)) {
        queues.push(edit tasks, word, id)
        lists[word].push(id)
      }
      :pop(word) => {
        expect queues.pop(edit tasks, word) == lists[word].first()
        if not lists[word].is_empty() { _ = lists[word].remove(0) }
      }
      :move(from, to, limit) => {
        count = if from == to { 0 } else { min(lists[from].size, Int(limit)) }
        expect queues.move(edit tasks, from, to, limit) == count
        for _ in 0..count {
          id = lists[from].remove(0)
          lists[to].push(id)
        }
      }
      :remove(id) => if lists.any(list => list.has(id)) {
        queues.remove(edit tasks, id)
        for edit list in lists { list.retain(other => other != id) }
      }
    }
  }

  for word, list in lists {
    for id in list { expect queues.pop(edit tasks, u32(word)) == id }
    expect queues.pop(edit tasks, u32(word)) is none
  }

  expect queues.buckets.all(first => first == nobody)
}

fn Queues.longest_chain(self, tasks: [Task]) -> Int {
  var longest = 0
  for first in @buckets {
    var id = first, size = 0
    while id != nobody {
      id = tasks[id].next_queue
      size += 1
    }

    longest = max(longest, size)
  }

  longest
}

test "evenly spaced words don't pile up in one bucket" {
  stride: u32 = each(1, 3, 16, 1024, 65_536)
  var tasks = List.filled(1024, Task {}), queues = Queues.new(1024)
  for id in 0..1024 { queues.push(edit tasks, u32(id) * stride, u32(id)) }
  expect queues.longest_chain(tasks) <= 8
}

test "a crowd on one word takes one place in its chain" {
  var tasks = List.filled(100, Task {}), queues = Queues.new(100)
  for id in 0..100 { queues.push(edit tasks, 7, u32(id)) }
  expect queues.longest_chain(tasks) == 1
}
