// A backup can have names that the page would never invent.
fn redacted(text: Str) -> Text {
  Redactor(["Ida Varga", "Ida Vargas", "Varga Olin", "Zoë Weiß", " "]).redact(text)
}

test redacted {
  ""                               => ""
  " Ida  and Varga "               => " Ida  and Varga "
  "Varga, Ida"                     => "Varga, Ida"
  " ida\u{a0}VARGA , IdaVarga"     => " [name] , [name]"
  "Ida Var\u{ad}g\u{200d}a"        => "[name]"
  "Aida Varga's"                   => "A[name]'s"
  "Ida Vargas"                     => "[name]"
  "Ida Varga Olin"                 => "[name]"
  "Ida VargaIda Varga"             => "[name][name]"
  "İ ZOE\u{308} WEISS, é zoë weiß" => "İ [name], é [name]"
}
