// What the two pictures share.
import markup

pub fn document(title: Str, width: Int, height: Int, parts: [Html]) -> Text {
  picture: Html = """
    <svg xmlns="http://www.w3.org/2000/svg" width="{width}" height="{height}" viewBox="0 0 {width} {height}">
    <title>{title}</title>
    {parts}</svg>

    """
  picture.xml()
}

pub fn rect(class: Str, x: Int, y: Int, width: Int, height: Int) -> Html {
  "<rect class='{class}' x='{x}' y='{y}' width='{width}' height='{height}'/>\n"
}
