// Announces each new village, once the page has got to the morning that has it.
import widgets/toasts
import ../rules/village { village_name }
import ../session

pub view News() {
  for founding in session.foundings key founding {
    if founding.stands_in(session.shown) { <Notice name={village_name(founding.index)}/> }
  }
}

// A toast with a button goes when its view does, and a plain one can't be taken back.
view Notice(name: Str) {
  task announce {
    text = "Settlers are building {name}. They'd like their track to stay forever."
    _ = await toasts.show_with_button(text, "OK", duration: 9s)
  }
}
