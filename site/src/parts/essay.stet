pub view Chapter(id: HtmlName, title: Str, children: view()) {
  <section class="chapter" id={id}>
    <h2>{title}</h2>
    children()
  </section>
}

pub view Figure(number: Int, caption: Str, children: view()) {
  <figure class="figure dark">
    <figcaption><b>"Figure {number} "</b>{caption}</figcaption>
    children()
  </figure>
}
