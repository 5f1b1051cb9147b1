type Id = ann | bo | cy | gone

fn Requests.listed(self) -> List<(Text, List<Text>)> {
  @by_asker.map((asker, others) => (copy asker, others.map(it => copy it.value)))
}

test "requests read back as they were saved, in order" (asked: List<(Id, List<Id>)>) {
  lists = Map.of(asked, ((asker, others)) => (copy asker.name, others.map(it => copy it.name)))
  saved = Requests.of(lists).stand_in()
  expect Requests.from_stand_in(saved)?.listed()
    == lists.map((asker, others) => (copy asker, copy others))
  expect Set.of(saved.ids).size == saved.ids.size
}

test "saved requests that refer to a missing id can't be read" {
  expect Requests.from_stand_in(SavedRequests { ids: ["ann"], lists: [[1]] }) is none
  expect Requests.from_stand_in(SavedRequests { ids: [], lists: [[]] }) is none
}
