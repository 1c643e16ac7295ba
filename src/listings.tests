import server/scenarios { anonymous, kill, start }
import ./scene { is_refused, listing_body, sign_up, staff, with_server }

with scenarios

test "only staff list a home" {
  with_server(() => {
    ann = sign_up("ann")
    body = listing_body("12-345", [ann.id])
    expect anonymous().post("/listings", body).status() == 401
    expect ann.client.post("/listings", body).status() == 403
    expect staff().post("/listings", body).status() == 201
  })
}

test "a listing's owners are different members" {
  with_server(() => {
    (site, ann) = (staff(), sign_up("ann"))
    expect is_refused(site.post("/listings", listing_body("1", ["nobody"])), 400, "unknown_owner")
    expect site.post("/listings", listing_body("1", [])).status() == 400
    expect site.post("/listings", listing_body("1", [ann.id, ann.id])).status() == 400
  })
}

test "a parcel is listed once, however it's written, and even after a crash" {
  with_server(() => {
    (site, ann) = (staff(), sign_up("ann"))
    expect site.post("/listings", listing_body("12-345 a", [ann.id])).status() == 201
    kill()
    start([])
    again = site.post("/listings", listing_body("12345A", [ann.id]))
    expect is_refused(again, 409, "already_listed")
    expect site.post("/listings", listing_body("--", [ann.id])).status() == 400
  })
}
