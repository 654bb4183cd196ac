// The size of a page, in each of the four lists.
import json
import random
import server/scenarios { TestClient }
import ../main { with_server }
import ./calls { folder, member, path_of, restored_path, trash, upload }

// Follows a list to its last page, and returns each page's paths.
fn paged_paths(client: TestClient, route: Str, list: Str, field: Str) -> List<List<Text>> {
  var pages = List<List<Text>>(), from = ""
  loop {
    reply = json.parse(client.get("{route}limit=200&from={from}").body)
    pages.push(reply.at(list).items().map(entry => "{entry.at(field).text()}"))
    from = reply.at("next").opt_text() else return pages
  }
}

// A page is as full as it can be, without more bytes of paths than 200 of 1,000 bytes have.
fn expect_pages(pages: [List<Text>], paths: [Text]) {
  expect pages.flat_map(page => page) == paths
  for at, page in pages {
    bytes = page.sum(path => path.size)
    expect 1 <= page.size <= 200 and bytes <= 200_000
    if pages.get(at + 1) is some(next) { expect page.size == 200 or bytes + next[0].size > 200_000 }
  }
}

// Makes a folder whose path has that many bytes, or 1 less.
fn folder_with_path(client: TestClient, bytes: Int) -> Text {
  var deepest: Text = "root"
  for above in 0..bytes - 1 by 256 {
    deepest = folder(client, deepest, "d".repeat(min(bytes - above - 1, 255)))
  }

  deepest
}

test "each list gives every entry once, and only long paths make its pages short" with scenarios {
  set_time_limit(120s)
  with_server(() => {
    ann = member("ann")

    // A name and its slash add 5 bytes to a path, and up to `spread` more.
    (above, spread, count) = each((2, 0, 250), (995, 0, 201), (900, 250, 210), (25_344, 250, 20))
    parent = folder_with_path(ann, above)
    var rng = random.new(1)
    ids = List.filled_by(count, number => {
      upload(ann, parent, "f{number.zero_pad(3)}{"x".repeat(rng.below(spread + 1))}")
    })

    paths = ids.map(id => path_of(ann, id))
    expect_pages(paged_paths(ann, "/folders/{parent}/items?", "items", "path"), paths)

    deletion = trash(ann, parent)
    for route in ["/trash/{deletion}/folders/{parent}/items?", "/trash/search?name=f&"] {
      expect_pages(paged_paths(ann, route, "items", "original_path"), paths)
    }

    _ = restored_path(ann, deletion)
    for id in ids { _ = trash(ann, id) }

    for (route, list) in [("/trash?", "deletions"), ("/trash/search?name=f&", "items")] {
      expect_pages(paged_paths(ann, route, list, "original_path"), paths.reversed())
    }
  })
}
