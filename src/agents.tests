import server/scenarios { anonymous }
import ./scene { sign_up, staff, with_server }

with scenarios

test "only staff approve or suspend, and they have to name a member" {
  verb = each("approve", "suspend")
  with_server(() => {
    (site, ann, cy) = (staff(), sign_up("ann"), sign_up("cy"))
    path = "/agents/{cy.id}/{verb}"
    expect anonymous().post(path, "").status() == 401
    for member in [ann, cy] {
      expect member.client.post(path, "").status() == 403
      expect member.client.post("/agents/nobody/{verb}", "").status() == 403
    }

    for _ in 0..2 { expect site.post(path, "").status() == 204 }
    for id in ["nobody", "cy", "m".repeat(4_000)] {
      expect site.post("/agents/{id}/{verb}", "").status() == 404
    }
  })
}
