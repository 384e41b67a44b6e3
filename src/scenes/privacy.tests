// Tests that no route tells a teacher of a draft.
import server/scenarios { anonymous }
import server/two_worlds
import ../main { with_server }
import ./helpers {
  add_edition, draft, draft_two, new_member, new_teacher, release, renew_password, the_chair,
}

with scenarios

test "a teacher can't tell that a correction has been drafted" {
  set_time_limit(5m)
  two_worlds.run(with_server, worlds => {
    (chair, teacher) = (the_chair(), new_teacher("tigist"))
    (edition, member) = (add_edition(chair), new_member(chair, "bekele").0)
    draft_two(member, edition)
    expect release(chair, edition).status() == 201
    _ = worlds.secretly(
      owner: member,
      outsiders: [teacher, anonymous()],
      () => draft(member, edition, 3, "pp", "zz"),
    )

    _ = add_edition(chair)
    _ = renew_password(new_teacher("yonas"))
    worlds.also_get(["{edition}/printings/2/pages", "{edition}/printings/3/pages/2"])
  })
}

test "a release doesn't tell a teacher of a draft that was withdrawn" {
  set_time_limit(5m)
  two_worlds.run(with_server, worlds => {
    (chair, teacher) = (the_chair(), new_teacher("tigist"))
    (edition, member) = (add_edition(chair), new_member(chair, "bekele").0)
    _ = worlds.secretly(owner: member, outsiders: [teacher, anonymous()], () => {
      drafted = draft(member, edition, 3, "pp", "zz")
      expect member.delete("{edition}/corrections/{drafted.text_at("id")}").status() == 204
      drafted
    })

    draft_two(member, edition)
    expect release(chair, edition).status() == 201
    _ = renew_password(new_teacher("yonas"))
    worlds.also_get(["{edition}/printings/2", "{edition}/printings/2/pages"])
  })
}
