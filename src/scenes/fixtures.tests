// What several scenes start from. Each field is an id.
import server/scenarios { TestClient }
import ./calls { folder, trash, upload }

// /Work/Reports, which is live and holds kept.txt. a.txt and then b.txt were trashed from it.
pub data Work { top: Text, reports: Text, a_deletion: Text, b_deletion: Text }

pub fn work_with_two_deletions(client: TestClient) -> Work {
  top = folder(client, "root", "Work")
  reports = folder(client, top, "Reports")
  a_deletion = trash(client, upload(client, reports, "a.txt"))
  b_deletion = trash(client, upload(client, reports, "b.txt"))
  _ = upload(client, reports, "kept.txt")
  Work { top, reports, a_deletion, b_deletion }
}

// /Clients and what was in it, all of which is in the trash.
pub data Clients {
  top: Text,
  notes: Text,            // notes.txt
  acme: Text,             // Acme
  one: Text,              // Acme/Invoice 1.pdf
  two: Text,              // Acme/invoice 2.pdf
  older: Text,            // Acme/old invoice.pdf
  bolt: Text,             // Bolt, which holds Café.txt
  file_deletion: Text,    // of `older`, which was trashed first
  folder_deletion: Text,  // of `top`
}

pub fn trashed_clients(client: TestClient) -> Clients {
  top = folder(client, "root", "Clients")
  notes = upload(client, top, "notes.txt", "notes")
  (acme, bolt) = (folder(client, top, "Acme"), folder(client, top, "Bolt"))
  one = upload(client, acme, "Invoice 1.pdf", "one")
  two = upload(client, acme, "invoice 2.pdf", "two")
  older = upload(client, acme, "old invoice.pdf", "old")
  _ = upload(client, bolt, "Café.txt", "menu")
  file_deletion = trash(client, older)
  folder_deletion = trash(client, top)
  Clients { top, notes, acme, one, two, older, bolt, file_deletion, folder_deletion }
}
