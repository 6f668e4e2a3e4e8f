import server/scenarios { anonymous }
import ./scenes { sign_up, with_server }

test "someone who is signed in can create a project" with scenarios {
  with_server(() => {
    ann = sign_up("ann")
    expect ann.post("/projects", `{"name":"shop"}`).text_at("name") == "shop"
    expect ann.post("/projects", `{"name":" "}`).status() == 400
    expect anonymous().post("/projects", `{"name":"shop"}`).status() == 401
  })
}
