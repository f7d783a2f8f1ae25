// Why no sticker is in the album twice, and none that's owned or ordered is outside it.
part of sticker_lines

proof fn is_new_to_album(run: Run, classes: Classes) {
  require every _, runs in classes {
    every other in runs { run.is_apart_from(other) }
  }

  claim every prefix: Text {
    every number: Int {
      if run.has(prefix, number) { times_in_album(classes, prefix, number) == 0 }
    }
  }
}

proof fn listed_when_joined(lists: [List<Run>], prefix: Str, number: Int) {
  claim stickers.times_listed(lists.flat_map(runs => runs), prefix, number)
    == lists.sum(runs => stickers.times_listed(runs, prefix, number))

  if lists.size > 0 { listed_when_joined(lists[..lists.size - 1], prefix, number) }
}

proof fn listed_in_all_classes(classes: Classes) {
  claim every prefix: Text {
    every number: Int {
      stickers.times_listed(classes.values().flat_map(runs => runs), prefix, number)
        == times_in_album(classes, prefix, number)
    }
  } by {
    listed_when_joined(classes.values(), prefix, number)
  }
}
