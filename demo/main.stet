// An order form, served the way that any handler would serve it. With no argument, this prints the
// page for a GET. With a urlencoded body, it prints the response to that POST.

import json { Json }
import markup
import time
import webform { BadSubmission, Field, Form, Option }

type Loaf = rye | sourdough | spelt

data Item { loaf: Loaf, quantity: Int }
data Order is Json { name: Text, pickup: time.Date?, is_sliced: Bool, items: List<Item> }

fn order_form() -> Form {
  loaves = [
    Option.text("rye", "Rye"),
    Option.text("sourdough", "Sourdough"),
    Option.text("spelt", "Spelt"),
  ]
  item = Field.group("items", "Item", [
    Field.choice("loaf", "Loaf", loaves).required(),
    Field.integer("quantity", "Quantity").required().range(:int(1), :int(20), "Order from 1 to 20"),
  ])

  Form.new("order", [
    Field.text("name", "Your name", autocomplete: "name").required("Enter your name"),
    Field.date("pickup", "Pickup date", hint: "Leave this empty to pick it up today."),
    Field.checkbox("is_sliced", "Slice my bread"),
    item.repeated("Items", max_rows: 10).count(least: 1, message: "Add an item"),
  ])
}

fn get(form: Form) -> Html {
  last_order = Order {
    name: "Ann",
    pickup: none,
    is_sliced: false,
    items: [Item { loaf: :rye, quantity: 2 }],
  }

  form_page(form.render(form.values_of(last_order)))
}

fn post(form: Form, body: [u8]) -> Html {
  values = match form.check_body(body) {
    :complete(values) => values
    :unfinished(again) => return form_page(again.html)
  }

  order = form.to_record<Order>(values)
  page("<p>Thank you. We have this order:</p>\n<pre>{json.encode(order)}</pre>")
}

fn form_page(controls: Html) -> Html {
  page("<form method=\"post\">\n{controls}<button>Place order</button>\n</form>")
}

const style: Html = embed "style.html"

fn page(contents: Html) -> Html {
  """
    <!doctype html>
    <html lang="en">
    <meta charset="utf-8">
    <title>Order bread</title>
    {style}<h1>Order bread</h1>
    {contents}
    """
}

fn main() -> u8 {
  form = order_form()
  response = match Env.args() {
    [] => get(form)
    [body] => post(form, body.bytes) catch BadSubmission(bad) {
      Log.line("400 Bad Request: {bad}")
      return 1
    }
    else => {
      Log.line("usage: demo [BODY]")
      return 2
    }
  }

  Console.print(response.text())
  0
}
