import test_tabs
import server/scenarios { TestClient, anonymous }
import ./account { joined, signed_in }
import ./main { play }
import ./people { invited }

with scenarios

pub fn researcher(name: Str) -> TestClient { invited(name, :researcher).0 }

pub fn new_draft(author: TestClient) -> Text {
  author.send(Server.surveys.create(Details { title: "Tea", hold_minutes: 10 }))
}

test "a researcher starts a survey, and is told what's wrong with its details" with test_tabs {
  play(() => {
    tab = researcher("rae").open_tab("/")
    expect tab.is_visible("You haven't written a survey yet.")
    tab.click("New survey")
    tab.type("Title", "Tea")
    tab.type("Minutes to hold a respondent's place", "0")
    tab.click("Create")
    expect tab.is_visible("Choose from 1 to 1,440 minutes.")
    tab.type("Minutes to hold a respondent's place", "10")
    tab.click("Create")
    expect tab.is_visible("Tea")
  })
}

test "a survey is listed for its author and for admins, and only researchers start one" {
  play(() => {
    (rae, sam) = (researcher("rae"), researcher("sam"))
    creating = Server.surveys.create(Details { title: "Tea" })
    _ = rae.send(creating)
    expect rae.send(Server.surveys.list()).map(it => it.title) == ["Tea"]
    expect signed_in("admin").send(Server.surveys.list()).map(it => it.author) == ["rae"]
    expect sam.send(Server.surveys.list()).is_empty()
    expect joined("ann").send(creating) fails e and e.kind is :forbidden
    expect anonymous().send(creating) fails e and e.kind is :signed_out
  })
}
