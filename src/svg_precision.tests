// Pictures whose numbers strain what a float can hold.
import random
import ./drawing
import ./svg { trace }

test "a control point that's too large is refused" {
  expect trace(`<svg><path d="M-1e308 0Q1e308 0 0 0"/></svg>`) fails :untraceable(:too_large)
}

test "a picture that rounding would spoil is refused" {
  shapes = each(
    `<rect x="1e17" width="1" height="1"/>`,
    `<rect x="1e17" width="1" height="1" transform="translate(-1e17)"/>`,
    `<path d="M1e17 0m1 0m-1e17 0v1M0 0v1"/>`,
    `<line y2="1"/><line y2="1" transform="translate(1e17) translate(1) translate(-1e17)"/>`,
    `<rect width="1" height="1" transform="matrix(1 0 1e17 1 0 0) skewX(45) matrix(1 0 -1e17 1 0 0)"/>`,
    `<line x2="1"/><line y2="1" transform="scale(1e-200)scale(1e-200)scale(1e200)scale(1e200)"/>`,
    `<rect width="1" height="1" transform="skewX(90)"/>`,
    `<line x2="1" transform="rotate(123456789012345678)"/>`,
    `<path d="M1000000000.1 0A.1 .1 0 0 1 1000000000.3 0"/>`,
    `<path d="M1 1A5 5 0 1 1 1.000000000000001 1.000000000000002"/>`,
    `<circle r="1e-320"/>`,
  )
  expect trace("<svg>{shapes}</svg>") fails :untraceable(:imprecise)
}

test "a picture far from 0,0 is traced as it is near there" {
  shapes = "<path d='MX 0h3v1.1a1.5 1.5 0 0 1-3 0t1-1z'/><path d='MX 0A1.5 1.5 0 0 1 X 3'/>"
  near = trace("<svg>{shapes.replace("X", "0")}</svg>").flatten()
  far = trace("<svg>{shapes.replace("X", "1e9")}<path d='m1e99 0'/></svg>").flatten()
  expect far.size == near.size
  for i, place in far { expect place.squared_distance(near[i]) <= 2 }
}

// Ordinary numbers, and those that are likeliest to overflow, vanish or cancel.
table Extreme        | spelling: Str {
  zero               | "0"
  one                | "1"
  minus_one          | "-1"
  tenth              | ".1"
  right_angle        | "90"
  far                | "1e9"
  past_whole_numbers | "-1e17"
  huge               | "1e160"
  near_the_limit     | "9e299"
  largest            | "-1.7e308"
  tiny               | "1e-160"
  smallest           | "5e-324"
}

test "any numbers give a drawing that sound accepts, or are refused" (seed: Int) {
  var rng = random.new(seed)
  template = each(
    `<path d="M# #C# # # # # #s# # # #"/>`,
    `<path d="m# #q# # # #T# #z"/>`,
    `<path d="M# #A# # # 1 0 # #"/>`,
    `<path d="M0 0a# # # 0 1 # #"/>`,
    `<ellipse rx="#" ry="#" transform="matrix(# # # # # #)"/>`,
    `<rect width="#" height="#" rx="#" transform="rotate(#) skewX(#)"/>`,
  )
  for _ in 0..20 {
    shape = template.char_list().map(char => {
      if char == '#' { "{Extreme.all[rng.below(Extreme.all.size)].spelling} " } else { "{char}" }
    })

    paths = trace("<svg>{shape.join("")}</svg>") catch _ { continue }
    expect drawing.parse(drawing.format(paths)) == drawing.Drawing.of(paths)
    expect paths.flatten().map(it => max(it.x.abs(), it.y.abs())).max() == 32_000
    expect paths.flatten().size <= 1000
  }
}
