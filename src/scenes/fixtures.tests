// What several scenes start from.
import server/scenarios { TestClient }
import ./calls { folder, trash, upload }

// The ids of /Work/Reports, and of the deletions of a.txt and b.txt from it.
pub data Office { work: Text, reports: Text, a: Text, b: Text }

pub fn office_with_two_deletions(client: TestClient) -> Office {
  work = folder(client, "root", "Work")
  reports = folder(client, work, "Reports")
  a = trash(client, upload(client, reports, "a.txt"))
  b = trash(client, upload(client, reports, "b.txt"))
  _ = upload(client, reports, "kept.txt")
  Office { work, reports, a, b }
}

// The ids of /Clients and all that was in it. "old invoice.pdf" was trashed as the deletion `m`,
// and then Clients as `t`.
pub data Clients {
  top: Text,
  acme: Text,
  bolt: Text,
  notes: Text,
  one: Text,
  two: Text,
  older: Text,
  m: Text,
  t: Text,
}

pub fn trashed_clients(client: TestClient) -> Clients {
  top = folder(client, "root", "Clients")
  notes = upload(client, top, "notes.txt", "notes")
  (acme, bolt) = (folder(client, top, "Acme"), folder(client, top, "Bolt"))
  one = upload(client, acme, "Invoice 1.pdf", "one")
  two = upload(client, acme, "invoice 2.pdf", "two")
  older = upload(client, acme, "old invoice.pdf", "old")
  _ = upload(client, bolt, "Café.txt", "menu")
  m = trash(client, older)
  Clients { top, acme, bolt, notes, one, two, older, m, t: trash(client, top) }
}

// The ids of /Desk, which is empty, and of /Clients/Acme and its files. "old.pdf" was trashed as
// the deletion `m`, and then Clients as `t`.
pub data Closed { desk: Text, top: Text, acme: Text, one: Text, two: Text, m: Text, t: Text }

pub fn closed_client(client: TestClient) -> Closed {
  (desk, top) = (folder(client, "root", "Desk"), folder(client, "root", "Clients"))
  acme = folder(client, top, "Acme")
  one = upload(client, acme, "Invoice 1.pdf", "one")
  two = upload(client, acme, "invoice 2.pdf", "two")
  m = trash(client, upload(client, acme, "old.pdf", "old"))
  Closed { desk, top, acme, one, two, m, t: trash(client, top) }
}
