import ./timeline { hour, written }

test "two bundles clash only if they change the same page at the same moment" {
  rival = Version { ..written(2, "/a"), bundle_id: "rival" }
  expect find_from([written(2, "/a"), rival], hour(2))
    == [Clash { at: hour(2), address: "/a", bundle_id: "2", other_bundle_id: "rival" }]
  expect find_from([written(1, "/a"), written(2, "/b"), rival], hour(0)).is_empty()
}
