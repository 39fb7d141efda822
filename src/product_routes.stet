// The catalog's routes.
import error
import json { Json }
import server/http { Request, Response }
import server/verbs { Verbs }
import ./access { Coordinator, Stocker }
import ./catalog { Code, Product }
import ./paging { Paged, Wanted }
import ./state { database }

pub fn add_routes(edit router: http.Router<Text>) {
  router.read("GET /products", list_products)
  router.read("GET /products/:code", show_product)

  // allow(mass-assignment): a coordinator sets every field of a product
  router.write("PUT /products/:code", put_product)
}

data ProductReply is Json { code: Text, product: Product }

fn list_products(_: Stocker, request: Request, wanted: Wanted) -> Paged<ProductReply> {
  database.read(request, state => {
    page = state.products.all()
      .page(wanted.from, wanted.limit, (code, product) => ProductReply { code, product })
    Paged { items: page.items, next: page.next }
  })
}

fn show_product(_: Stocker, request: Request, code: Code) -> ProductReply {
  database.read(request, state => ProductReply {
    code,
    product: error.found(state.products.get(code)),
  })
}

fn put_product(by: Coordinator, request: Request, code: Code, product: Product) -> Response {
  database.write(request, by.caller, (state, _) => {
    is_new = not state.products.has(code)
    state.products.put(code, product)
    http.json_of(if is_new { 201 } else { 200 }, ProductReply { code, product })
  })
}
