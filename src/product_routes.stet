// The catalog's routes.
import json { Json }
import server/http { Request, Response }
import server/verbs { Verbs }
import ./access { Coordinator }
import ./catalog { Code, Product }
import ./state { database }

pub fn add_routes(edit router: http.Router<Text>) {
  // allow(mass-assignment): a coordinator sets every field of a product
  router.write("PUT /products/:code", put_product)
}

data ProductReply is Json { code: Text, product: Product }

fn put_product(by: Coordinator, request: Request, code: Code, product: Product) -> Response {
  database.write(request, by.caller, (state, _) => {
    is_new = not state.products.has(code)
    state.products.put(code, product)
    http.json_of(if is_new { 201 } else { 200 }, ProductReply { code, product })
  })
}
