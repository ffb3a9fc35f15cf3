import ./svg { trace }
import ./svg_helpers { dash, dash_drawing, traced }

// Whether a shape with these attributes is drawn, in a group with those.
fn is_drawn(group: Str, shape: Str) -> Bool {
  trace("<svg>{dash}<g {group}><g><line y2='1' {shape}/></g></g></svg>").size == 2
}

test is_drawn {
  "", ""                                        => true
  "", "stroke='none'"                           => true
  "", "fill='none'"                             => false
  "", "fill='none' stroke='red'"                => true
  "fill='none'", ""                             => false
  "fill='none'", "fill='red'"                   => true
  "fill='none'", "fill='inherit' stroke=''"     => false
  "fill='none'", "style='fill: initial'"        => true
  "stroke='red'", "fill='none'"                 => true
  "stroke='red'", "fill=' none ' stroke='none'" => false
  "style='fill:none'", "fill='red'"             => true
  "fill='none'", "fill='red' style='fill:inherit'" => false
  "", "fill='none' style='fill:red'"            => true
  "", "fill='none' style='fill:;color:red'"     => false
  "", "style='fill:red; FILL : None ;'"         => false
  "", "style='fill:none ! important; fill:red'" => false
  "", "style='fill-rule:none; x-fill:none'"     => true
  "", "style='fill:/* red; */none'"             => false
  "", `style='font:"a;fill:none;"; mask:url(b;display:none)'` => true
  "", "display='none'"                          => false
  "", "display='none' style='display:inline'"   => true
  "style='display:none'", "display='inline'"    => false
  "visibility='hidden' opacity='0'", ""         => true
}

test "paint ends with its group" {
  expect traced(`<g fill="none"><line y2="1"/></g>` + dash) == dash_drawing
}

// What it holds or refers to may have paint of its own.
test "only a shape is skipped for having no paint" {
  expect trace("<svg>{dash}<{each("text", "image", "use")} fill='none'/></svg>") fails :unsupported(
    _
  )
}
