// The expedition's lakes, in the order in which they're meant to be played. The names are those of
// real lakes and seas on Titan, and the ground is invented. chart.stet says how to read a map.
import ./chart { Chart, Rainfall }

pub data Lake { name: Text, note: Text, rainfall: Rainfall, map: Text }

pub fn Lake.chart(self) -> Chart {
  Chart.parse(@map, @rainfall) else panic("a lake's map is malformed")
}

// Saved progress names a lake by its position here, so add new ones at the end.
pub const all: List<Lake> = [
  Lake {
    name: "Ontario Lacus",
    note: "A shallow lake near the south pole, and a gentle place to land.",
    rainfall: 4,
    map: """
               u7    r10   h14   m17   i18
            s8    d3~5  s6    a15   t14   r16
         n12   c6    t8    c12   D10   c12   y16
      a18   a12   n11   n8    p9    w11   i11   p15
         e14   P9    d8    h5    r5    e6    g12
            i10   o10   o4    r0@11 t4    s8
               e12   o9    H8    f6    n9
      """,
  },
  Lake {
    name: "Kivu Lacus",
    note: "A low ridge is all that parts this lake from the hollow next door.",
    rainfall: 5,
    map: """
               a9    M9    o12   y15   j12
            a8    t9    o8    y10   a7    g8
         t9    p7    l5    r7    l5    u6    f2
      F10   e8    w2@11 B7    u7    s6    o0~4  e3
         r9    n4    a6    t10   h6    f3    l6
            l11   o10   s7    s10   C8    l5
               c13   p10   c11   a16   e11
      """,
  },
  Lake {
    name: "Neagh Lacus",
    note: "Two of the samples lie beside a lake that you haven't reached.",
    rainfall: 5,
    map: """
               a17   l14   s19   o20   b17   n15
            o14   K12   t13   k17   a14   l13   o13
         s9    v4    a6    u11   i14   a12   d9    r11
      b12   r5    r0~1  e5    m12   b7    F9    c11   Y11
         V10   e4    s7    r9    n10   j4    e6    o9
            g12   e8    r11   l8    l5    y4@30 d7
               p14   p15   d12   u9    r4    i6
      """,
  },
  Lake {
    name: "Mackay Lacus",
    note: "The shore here stays narrow, so there are few letters to spare.",
    rainfall: 6,
    map: """
                  u11   r8    b6    o11   Y10
               V9    a10   s5    c5    t9    r13
            r11   a8    o4    i4@7  u5    F8    e11
         c14   r11   p7    u6    l4    g7    h10   v15
      n17   a14   f11   d7    m9    e9    u11   t9    a15
         t16   e13   e14   t11   W11   o8    b4    t11
            f18   n15   H12   i10   k5    a1~5  e6
               l20   u18   u14   r7    o8    f7
                  d20   o18   c13   p9    g10
      """,
  },
  Lake {
    name: "Bolsena Lacus",
    note: "The last sample is on the shore for only two letters. Count ahead.",
    rainfall: 6,
    map: """
                  W10   y6    o7    t7    w12   p19
               o12   h6    a1~6  r5    r10   g16   h13
            e15   r7    l4    w5    F9    o10   t10   V11
         n16   i12   k12   d10   e11   r7    k7    t9    g13
      d18   k13   K11   a11   c13   t8    a5    c4    o10   s13
         l13   e5    g8    a11   p8    p4    o4@8  t5    b11
            t5    e1~7  g8    v11   i8    o7    w5    o6
               e9    i5    e11   e11   r11   u7    P8
                  a12   e13   e15   m11   v13   s11
      """,
  },
  Lake {
    name: "Jingpo Lacus",
    note: "It's the storm season, and every letter brings a downpour.",
    rainfall: 9,
    map: """
                  e6    c9    t12   B13   e7    d9
               d8    v1~3  i9    i12   u8    t0    d6
            e11   e7    x8    l11   a13   i9    a5    o9
         t16   m12   s13   Z10   f10   g11   p12   K11   o18
      u16   r14   u11   r6    d7    i6    t7    s11   n16   t17
         p15   G11   h11   e5    w1@12 s4    k9    d13   r15
            e16   a10   w7    i6    i7    l10   t11   e15
               m14   V9    n8    e6    g11   a11   d16
                  e15   e13   a12   e11   d14   Y12
      """,
  },
  Lake {
    name: "Punga Mare",
    note: "Three basins become a sea, and some awkward letters line it.",
    rainfall: 7,
    map: """
                  X9    r7    e9    v10   e19   l17
               e12   d5    e3~5  c5    c12   b15   f14
            e17   s11   t5    e7    a10   v11   W12   l13
         K13   n12   e14   d9    o9    p6    i11   s13   e16
      y12   h7    e7    e9    t6    i5    o6    o10   t10   r17
         V10   d0~7  r10   o11   e5    l4@6  i4    a7    p13
            d9    a9    p9    a9    r6    l7    r10   a12
               u13   a12   l11   k9    c7    F8    a12
                  b17   e16   J11   c9    e11   b11
      """,
  },
  Lake {
    name: "Ligeia Mare",
    note: "Seven samples ring a sea of nearly pure methane.",
    rainfall: 7,
    map: """
                  i6    b4    r11   x11   a10   b12   e13
               n7    g2~2  a5    c13   o7    r8    m7    e12
            u9    d7    l5    B9    e7    e4    s4    n7    d13
         q13   W10   d11   a11   y9    t4    u1@8  e7    r7    c13
      n20   t16   s14   s12   K12   n10   r4    a4    V8    r13   r17
         i19   s11   e5    h5    w13   s9    t6    t10   b12   Y13
            n14   s6    e3~7  y9    X12   r12   o12   Z11   u13
               a12   t8    r8    a13   d12   p16   h14   v17
                  o11   a11   p11   a16   u18   o15   r16
      """,
  },
  Lake {
    name: "Kraken Mare",
    note: "Titan's largest sea guards the hardest letters of all.",
    rainfall: 7,
    map: """
                  t15   f11   a8    s6    i7    i13   q12
               o15   l11   t7    e3    g6    a9    i12   a14
            w15   X11   t8    n4    t2@10 f5    g11   Z12   d17
         s19   i14   g13   p7    u5    r7    t9    g13   n10   Q13
      c20   e17   u15   v12   v7    e8    J8    t13   h7    o8    u12
         c18   a14   d7    V9    n9    t11   s13   u7    e0~7  i9
            l12   e7    n6    g6    s7    a12   a12   t6    s8
               p8    a6    e0~4  l5    K10   o12   W12   g10
                  l8    i3    w5    i8    n12   r18   r16
      """,
  },
]
