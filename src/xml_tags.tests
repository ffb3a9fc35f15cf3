// Returns a word for each tag, with its namespace if it has one.
fn tags(text: Str) -> Text fails ParseError {
  var reader = Reader.new(text), words = List<Text>()
  while reader.next() is some(event) {
    words.push(match event {
      :open(tag) => if tag.namespace is :absent {
        tag.name
      } else {
        "{tag.namespace.name}:{tag.name}"
      }
      :close => "/"
    })
  }

  words.join(" ")
}

test tags {
  "<a><b/>text<é-1 ></é-1\n></a>"                                      => "a b / é-1 / /"
  ` <?xml version="1.0" ?><?xml-stylesheet <b/>?><a/><!-- <b/> - --> ` => "a /"
  "<a><![CDATA[<b/>&]]>&lt;&#9829;&#x2665;]]</a>"                      => "a /"
  `<!DOCTYPE a PUBLIC "b>" '[c'><a/>`                                  => "a /"
  `<!DOCTYPE a [<!-- ' ] --><!ENTITY b "]><c/>">] ><a/>`               => "a /"
}

test "a namespace lasts until its element ends" {
  file = `<a xmlns="NS" xmlns:e="urn:e"><e:b xmlns:e="NS"/><e:c/><d xmlns=""><f/></d><g/></a>`
  expect tags(file.replace("NS", "http://www.w3.org/2000/svg"))
    == "svg:a svg:b / other:c / d f / / svg:g / /"
  expect tags(`<a><b xmlns:e="urn:e"/><e:c/></a>`) fails ParseError { .. }
}

test "a tag has its line and its attributes" {
  var reader = Reader.new("\n\n<a b = '\">' e:b=\"1\"\nc='&#49;&#x32;&amp;lt;&apos;&quot;&gt;'/>")
  some(:open(tag)) = reader.next() else panic("it has a tag")
  expect tag.line == 3 and tag.attribute("d") is none
  expect tag.attribute("b") == `">` and tag.attribute("c") == `12&lt;'">`
}

test "damage in an element is refused" {
  tag = each("<b>", "</b>", "<b></B>", "< b/>", "<1/>", "<b/ >", "<b c/>", "<b c=1/>", "<!b>", "<")
  expect tags("<a>{tag}</a>") fails ParseError { .. }
}

test "damage in attributes or text is refused" {
  attributes = ["b='1'c='2'", "b='1' b='1'", "b='<'", "b='&'", "b='1\"", "b='&c;'"]
  texts = ["&amp", "&;", "&#;", "&#0;", "&#xd800;", "&#99999999999;", "]]>", "\u{1}", "\u{ffff}"]
  for words in attributes { expect tags("<a {words}/>") fails ParseError { .. } }
  for text in texts { expect tags("<a>{text}</a>") fails ParseError { .. } }
}

test "damage around the root is refused" {
  before = ["b", "<b/>", "</b>", "<!-- -- -->", "<![CDATA[]]>", "<?xml b?>", "<!DOCTYPE a [>"]
  after = ["b", "</a>", "<!DOCTYPE a>", "<?xml version='1.0'?>", "<!--"]
  for text in before { expect tags("{text}<a/>") fails ParseError { .. } }
  for text in after { expect tags("<a/>{text}") fails ParseError { .. } }
}

test "damage in a declaration, an instruction or a DOCTYPE is refused" {
  start = each(
    "<?xml verson='1.0'?>",
    "<?b/c?>",
    "<!DOCTYPE>",
    "<!DOCTYPE a b>",
    "<!DOCTYPE a PUBLIC 'b'>",
  )
  expect tags(start + "<a/>") fails ParseError { .. }
}
