// Follows the example in README.md, so that it stays true.
import test_tabs { css, open_tab }
import server/scenarios { checkpoint }
import ./account { email_of, mailed_code, sign_in_by_form }
import ./main { play }

test "an empty office gets to its first file, and that file's explanation"
    with scenarios, test_tabs {
  play(() => {
    (sara, since) = (open_tab("/"), checkpoint())
    sign_in_by_form(sara, "admin", "a-password")
    sara.click("People")
    for (name, role) in [("Zoe", "officer"), ("Ann", "officer"), ("Cleo", "clerk")] {
      sara.type("Their name", name)
      sara.type("Their email", email_of(name))
      sara.type("Their role", role)
      sara.click("Invite")
    }

    private = open_tab("/", browser: "private window")
    for name in ["Zoe", "Ann", "Cleo"] {
      private.visit("/reset#{mailed_code(name, since)}")
      private.type("Password", "a-long-password")
      private.click("Set password")
    }

    sara.click("The turn")
    sara.click("Make Zoe available")
    sara.click("Ann")
    sara.click("Make available")

    private.click("Sign in with it")
    sign_in_by_form(private, "Cleo", "a-long-password")
    private.type("Reference numbers", "HA-1")
    private.click("Register")
    private.click("Register and deal")

    sara.click("Files")
    sara.click("HA-1")
    expect sara.texts(css(".headline, .why")) == [
      "Registered by Cleo",
      "Dealt to Zoe",
      "Zoe tied with Ann for the lowest total, 0, and is earlier in the fixed order.",
    ]
  })
}
