import server/scenarios { anonymous, as_user }
import ./scenes { Posted, with_server }
import ./teams { new_two_job_team }

test "logging out ends a session but not its keys, and the right password starts another"
    with scenarios {
  with_server(() => {
    team = new_two_job_team()
    expect team.maintainer.post("/logout", "").status() == 204
    expect team.read("c1").status() == 401
    expect team.post("c2", Posted { parent: "c1" }).status() == 201

    expect anonymous().post("/login", `{"name":"ann","password":"wrong password"}`).status() == 401
    login = anonymous().post("/login", `{"name":"ann","password":"ann password"}`)
    again = as_user("ann").with_header("authorization", "Bearer {login.text_at("token")}")
    expect again.get("{team.url}/commits/c2").status() == 200
  })
}
