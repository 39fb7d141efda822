// The catalog's routes.
import error
import json { Json }
import server/http { Request, Response }
import server/saved_state { Tx }
import server/verbs { Verbs }
import ./access { Coordinator, Stocker, check_coordinator }
import ./catalog { Code, Product }
import ./displacing { Consent }
import ./offers { Offer, room_for }
import ./paging { Paged, Wanted }
import ./product_changes { save_product }
import ./state { Report, State, database }

pub fn add_routes(edit router: http.Router<Text>) {
  router.read("GET /products", list_products)
  router.read("GET /products/:code", show_product)
  router.read("GET /products/:code/shelves", find_room)

  // Planning the most shelves that a product may have, all full, takes about half a second.
  router.with(http.Options { cpu: 5s }, group => {
    // allow(mass-assignment): a coordinator sets every field of a product
    group.write("PUT /products/:code", put_product)
    group.write("PATCH /products/:code", patch_product)
  })
}

data ProductReply is Json { code: Text, product: Product }

fn list_products(_: Stocker, request: Request, wanted: Wanted) -> Paged<ProductReply> {
  database.read(request, state => {
    page = state.products.all()
      .page(wanted.from, wanted.limit, (code, product) => ProductReply { code, product })
    Paged { items: page.items, next: page.next }
  })
}

fn show_product(_: Stocker, request: Request, code: Code) -> ProductReply {
  database.read(request, state => ProductReply {
    code,
    product: error.found(state.products.get(code)),
  })
}

// A product that waits has no facings.
data Listed { shelf: Text, facings: Int }
data ShelvesReply is Json { listed: List<Listed>, room: List<Offer> }

fn find_room(_: Stocker, request: Request, code: Code) -> ShelvesReply {
  database.read(request, state => {
    product = error.found(state.products.get(code))
    listed = state.shelves_listing(code).map(shelf => {
      plan = state.shelves.get(shelf)?.plan else panic("the index has just found it")
      Listed {
        shelf,
        facings: plan.listing(code)?.facings else panic("the index says that it's listed"),
      }
    })

    ShelvesReply { listed, room: room_for(state, code, product) }
  })
}

// `shelves` reports on each shelf that had to be planned again.
data SavedReply is Json { code: Text, product: Product, shelves: List<Report> }

fn put_product(
  by: Coordinator,
  request: Request,
  code: Code,
  consent: Consent,
  product: Product,
) -> Response {
  database.write(request, by.caller, (state, tx) => {
    check_coordinator(tx)
    status: u16 = if state.products.has(code) { 200 } else { 201 }
    http.json_of(status, save(edit state, tx, code, product, consent))
  })
}

fn patch_product(
  by: Coordinator,
  request: Request,
  code: Code,
  consent: Consent,
  patch: http.Patch<Product>,
) -> Response {
  database.write(request, by.caller, (state, tx) => {
    check_coordinator(tx)

    // allow(mass-assignment): a coordinator may change any field of a product
    product = patch.applied_to(error.found(state.products.get(code)))
    http.json_of(200, save(edit state, tx, code, product, consent))
  })
}

fn save(edit state: State, tx: Tx, code: Str, product: Product, consent: Consent) -> SavedReply {
  shelves = save_product(edit state, tx, code, product, consent.is_given())
  SavedReply { code, product, shelves }
}
