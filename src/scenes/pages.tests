// The size of a page, in each of the four lists.
import json
import random
import server/scenarios { TestClient }
import ../main { with_server }
import ./calls { expect_bad_field, folder, member, path_of, restore, restored_path, trash, upload }

// `route` gives 51 entries, and ends where a parameter can be added.
fn expect_usual_limits(client: TestClient, route: Str, list: Str) {
  first = client.get(route)
  second = client.get("{route}from={first.text_at("next")}")
  expect first.int_at("{list}.size") == 50 and second.int_at("{list}.size") == 1
  expect second.json_at("next") == "null"
  for limit in [0, 201] {
    expect_bad_field(client.get("{route}limit={limit}"), "limit")
  }
}

test "a page of each list has 50 entries, unless it's given a limit of 1 to 200" with scenarios {
  with_server(() => {
    ann = member("ann")
    parent = folder(ann, "root", "B")
    ids = List.filled_by(51, number => upload(ann, parent, "f{number.zero_pad(2)}"))
    expect_usual_limits(ann, "/folders/{parent}/items?", "items")

    deletion = trash(ann, parent)
    expect_usual_limits(ann, "/trash/{deletion}/folders/{parent}/items?", "items")
    expect_usual_limits(ann, "/trash/search?name=f&", "items")

    _ = restore(ann, deletion)
    for id in ids { _ = trash(ann, id) }

    expect_usual_limits(ann, "/trash?", "deletions")
  })
}

// Follows a list to its last page, and returns each page's paths.
fn paged_paths(client: TestClient, route: Str, list: Str, field: Str) -> List<List<Text>> {
  var pages = List<List<Text>>(), from = ""
  loop {
    reply = json.parse(client.get("{route}limit=200&from={from}").body)
    pages.push(reply.at(list).items().map(entry => "{entry.at(field).text()}"))
    from = reply.at("next").opt_text() else return pages
  }
}

// A page is as full as it can be, without more bytes of paths than 200 of 1,000 bytes have.
fn expect_pages(pages: [List<Text>], paths: [Text]) {
  expect pages.flat_map(page => page) == paths
  for at, page in pages {
    bytes = page.sum(path => path.size)
    expect 1 <= page.size <= 200 and bytes <= 200_000
    if pages.get(at + 1) is some(next) { expect page.size == 200 or bytes + next[0].size > 200_000 }
  }
}

// Makes a folder whose path has that many bytes, or 1 less.
fn folder_with_path(client: TestClient, bytes: Int) -> Text {
  var deepest: Text = "root"
  for above in 0..bytes - 1 by 256 {
    deepest = folder(client, deepest, "d".repeat(min(bytes - above - 1, 255)))
  }

  deepest
}

test "each list gives every entry once, and only long paths make its pages short" with scenarios {
  set_time_limit(120s)
  with_server(() => {
    ann = member("ann")

    // A name and its slash add 5 bytes to a path, and up to `spread` more.
    (above, spread, count) = each((2, 0, 250), (995, 0, 201), (900, 250, 210), (25_344, 250, 20))
    parent = folder_with_path(ann, above)
    var rng = random.new(1)
    ids = List.filled_by(count, number => {
      upload(ann, parent, "f{number.zero_pad(3)}{"x".repeat(rng.below(spread + 1))}")
    })

    paths = ids.map(id => path_of(ann, id))
    expect_pages(paged_paths(ann, "/folders/{parent}/items?", "items", "path"), paths)

    deletion = trash(ann, parent)
    for route in ["/trash/{deletion}/folders/{parent}/items?", "/trash/search?name=f&"] {
      expect_pages(paged_paths(ann, route, "items", "original_path"), paths)
    }

    _ = restored_path(ann, deletion)
    for id in ids { _ = trash(ann, id) }

    for (route, list) in [("/trash?", "deletions"), ("/trash/search?name=f&", "items")] {
      expect_pages(paged_paths(ann, route, list, "original_path"), paths.reversed())
    }
  })
}
