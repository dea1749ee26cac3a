// The drawing of each image that a dream can have.
import ./motifs { Image }
import ./sketch { Sketch }

pub table sketch_of_image(image: Image) -> Sketch {
  :lighthouse => Sketch {
    color: "#ef8f7c",
    shape: "M25 12L32 4L39 12zM25.5 30H38.5L39.5 39H24.5zM23.5 48H40.5L42 58H22z",
    lines: """
      M27 12V21M37 12V21M23 21H41M26.5 21L22 58M37.5 21L42 58M14 58H50M21 14L8 10M21 18L8 22
      M43 14L56 10M43 18L56 22M32 16v.8
      """,
  }
  :staircase  => Sketch {
    color: "#c9a7e8",
    shape: "M8 54V45H18V36H28V27H38V18H48V9H54V24L22 54z",
    lines: "M12 45V32M22 36V23M32 27V14M9 35L40 6M42 48h8M46 44v8",
  }
  :balloon    => Sketch {
    color: "#f2a65e",
    shape: "M32 3C12 3 7 24 26 42H38C57 24 52 3 32 3zM26 51H38L37 60H27z",
    lines: "M32 3C21 10 22 28 29 42M32 3C43 10 42 28 35 42M26 42L27 51M38 42L37 51",
  }
  :mountain   => Sketch {
    color: "#93b4dd",
    shape: "M4 52L26 12L39 35L45 26L60 52z",
    lines: "M18 27L23 31L27 26L31 31L34 26M39 35L46 47M47 9a4 4 0 1 0 .1 0zM20 44l4-5M30 46l3-4",
  }
  :boat       => Sketch {
    color: "#e9b872",
    shape: "M8 41H56Q52 51 44 51H20Q12 51 8 41zM34 7Q50 20 50 35H34zM29 14Q26 27 16 35H29z",
    lines: "M32 4V41M12 57q5-4 10 0t10 0t10 0t10 0",
  }
  :island     => Sketch {
    color: "#8fce9a",
    shape: """
      M11 51Q32 35 53 51zM34 18Q22 6 12 22Q24 16 34 18zM34 18Q46 6 56 23Q44 16 34 18zM34 18
      Q33 5 45 5Q38 10 34 18z
      """,
    lines: "M34 18Q27 30 30 43M33 21Q23 24 21 33M35 21Q43 25 44 33M12 57q5-4 10 0t10 0t10 0t10 0",
  }
  :bathtub    => Sketch {
    color: "#9ad6e3",
    shape: "M8 34H56Q56 51 44 51H20Q8 51 8 34z",
    lines: """
      M5 34H59M18 51l-3 6M46 51l3 6M13 34V16q0-6 6-6t6 6M21 17h8M36 24a4 4 0 1 0 .1 0zM46 22
      a5 5 0 1 0 .1 0zM41 13.5a2.5 2.5 0 1 0 .1 0zM49 11.5a1.5 1.5 0 1 0 .1 0z
      """,
  }
  :bridge     => Sketch {
    color: "#d9b38c",
    shape: "M4 30Q32 14 60 30V48H48A16 16 0 0 0 16 48H4z",
    lines: """
      M4 21Q32 5 60 21M11 18V26M21 15V23M32 13V22M43 15V23M53 18V26M17 55q4-3 8 0t8 0t8 0t8 0
      M26 47q3-3 6 0t6 0
      """,
  }
  :library    => Sketch {
    color: "#d98f9c",
    shape: "M10 16H19V52H10zM19 10H29V52H19zM29 21H37V52H29zM38 19L46 16L56 49L48 52z",
    lines: "M6 52H58M10 23H19M10 45H19M19 17H29M19 21H29M24 29V43M29 28H37M40 26L48 23M46 45L54 42",
  }
  :train      => Sketch {
    color: "#86c5b5",
    shape: "M8 18H25V30H50q5 0 5 8t-5 8H8zM42 30L40 19H50L48 30z",
    lines: """
      M5 18H28M13 24h7v8H13zM17 42a7 7 0 1 0 .1 0zM35 48a4 4 0 1 0 .1 0zM47 48a4 4 0 1 0 .1 0z
      M6 57H58M43 9a3 3 0 1 0 .1 0zM34 6a2 2 0 1 0 .1 0zM33 30V46
      """,
  }
  :theater    => Sketch {
    color: "#e07a86",
    shape: "M8 10H30Q28 30 14 36Q19 44 18 53H8zM56 10H34Q36 30 50 36Q45 44 46 53H56z",
    lines: """
      M5 10H59M5 53H59M20 10Q19 26 10 34M44 10Q45 26 54 34M32 35l2 5h5l-4 3l2 6l-5-4l-5 4l2-6
      l-4-3h5z
      """,
  }
  :greenhouse => Sketch {
    color: "#a5d98f",
    shape: "M10 28L32 8L54 28V55H10z",
    lines: """
      M10 28H54M21 18V55M43 18V55M32 8V28M10 42H21M43 42H54M32 55V41M32 47q-7 0-7-7q7 0 7 7
      M32 42q0-8 7-8q0 8-7 8
      """,
  }
  :moth       => Sketch {
    color: "#d8c08a",
    shape: """
      M30 27Q14 10 3 17Q4 35 29 34Q10 37 14 50Q27 53 30 38zM34 27Q50 10 61 17Q60 35 35 34
      Q54 37 50 50Q37 53 34 38z
      """,
    lines: """
      M32 22q-5 12 0 26q5-14 0-26M31 22Q29 12 23 9M33 22Q35 12 41 9M15 21a3 3 0 1 0 .1 0zM49 21
      a3 3 0 1 0 .1 0zM21 44v.8M43 44v.8
      """,
  }
  :owl        => Sketch {
    color: "#c9a27c",
    shape: "M15 7L24 13Q32 10 40 13L49 7Q56 54 32 54Q8 54 15 7z",
    lines: """
      M24.5 18a6 6 0 1 0 .1 0zM39.5 18a6 6 0 1 0 .1 0zM24.5 23.5v.8M39.5 23.5v.8M29 31l3 5l3-5
      M15 34Q24 40 21 50M49 34Q40 40 43 50M29 43q3 3 6 0M10 58H54M28 54v4M36 54v4
      """,
  }
  :swan       => Sketch {
    color: "#cfe0f5",
    shape: """
      M12 16Q15 6 23 8Q33 12 23 31Q20 38 28 37Q40 24 58 27Q58 52 34 52H23Q8 48 16 31Q24 17 19 16
      z
      """,
    lines: "M12 16L6 21L16 18M19 12v.8M30 43Q43 47 50 34M12 58q5-4 10 0t10 0t10 0t10 0",
  }
  :bat        => Sketch {
    color: "#a48fd8",
    shape: """
      M26 17L30 22H34L38 17L39 28Q46 26 49 16Q60 22 62 38Q55 33 50 41Q43 36 39 44Q35 43 32 50
      Q29 43 25 44Q21 36 14 41Q9 33 2 38Q4 22 15 16Q18 26 25 28z
      """,
    lines: "M29.5 27v.8M34.5 27v.8M15 16L14 41M49 16L50 41",
  }
  :fox        => Sketch {
    color: "#f29a55",
    shape: "M11 7L26 19H38L53 7Q56 22 53 28L59 36Q44 35 32 54Q20 35 5 36L11 28Q8 22 11 7z",
    lines: """
      M5 36Q14 50 32 56Q50 50 59 36M20 32l5 3M44 32l-5 3M32 51a2 2 0 1 0 .1 0zM15 16l1 8l4-3
      M49 16l-1 8l-4-3
      """,
  }
  :stag       => Sketch {
    color: "#e8dcc8",
    shape: """
      M24 28H40Q42 38 36 56Q32 61 28 56Q22 38 24 28zM23 31Q14 26 9 31Q14 38 24 35zM41 31
      Q50 26 55 31Q50 38 40 35z
      """,
    lines: """
      M28 28Q26 20 16 17Q10 14 11 8M22 19Q20 12 23 6M16 17L17 9M16 17L7 19M36 28Q38 20 48 17
      Q54 14 53 8M42 19Q44 12 41 6M48 17L47 9M48 17L57 19M28 38v.8M36 38v.8M30 54h4
      """,
  }
  :tortoise   => Sketch {
    color: "#9cc47f",
    shape: "M8 41Q9 16 28 16Q47 16 48 41zM47 35Q49 25 57 27Q64 32 56 36L48 41z",
    lines: """
      M13 41V50H21V41M35 41V50H43V41M8 41L3 44M22 25H34L38 33L33 41M22 25L18 33L23 41M22 25
      L19 18M34 25L37 18M18 33H9M38 33H47M56 30v.8
      """,
  }
  :elephant   => Sketch {
    color: "#aeb4d6",
    shape: """
      M8 30Q8 15 26 16Q34 9 46 13Q56 17 56 34Q56 44 61 44V49Q49 51 48 35L43 37V53H34V42H20V53H10
      z
      """,
    lines: "M37 17Q25 17 27 29Q30 40 39 31M47 23v.8M8 28Q3 32 4 39M45 33l5 5",
  }
  :king       => Sketch {
    color: "#f2c94c",
    shape: "M18 22L15 6L25 13L32 3L39 13L49 6L46 22z",
    lines: """
      M19 22V36Q19 52 32 61Q45 52 45 36V22M26 29v.8M38 29v.8M32 30v6M19 37Q27 44 32 38
      Q37 44 45 37M29 46h6M28 50v4M36 50v4
      """,
  }
  :sailor     => Sketch {
    color: "#7fb2e5",
    shape: "M18 21L13 11Q32 1 51 11L46 21zM12 55L24 47L32 55L40 47L52 55L32 62z",
    lines: """
      M17 16H47M19 21V33Q20 47 32 47T45 33V21M26 29v.8M38 29v.8M27 38q5 4 10 0M37 39l12 3h5v-6
      h-5v6M46 18l9 7
      """,
  }
  :magician   => Sketch {
    color: "#a582d9",
    shape: "M22 21L20 3H44L42 21zM32 55L22 50V60zM32 55L42 50V60z",
    lines: """
      M12 20Q32 27 52 20M22 15H42M21 24V35Q22 49 32 49T43 35V24M27 30v.8M37 30v.8M32 38q-5 5-9 0
      M32 38q5 5 9 0M55 29v8M51 33h8M9 34v6M6 37h6
      """,
  }
  :snowman    => Sketch {
    color: "#d5e8f7",
    shape: "M32 15a9 9 0 1 0 .1 0zM26 31a15 15 0 1 0 12 0z",
    lines: """
      M21 16H43M26 16V5H38V16M28 22v.8M35 22v.8M32 26l9 2l-9 1M32 40v.8M32 46v.8M32 52v.8M18 41
      L6 32M10 35L10 29M46 41L58 32M54 35L54 29
      """,
  }
  :moon       => Sketch {
    color: "#f5e08c",
    shape: "M32 7a25 25 0 1 0 .1 0z",
    lines: """
      M22 18a5 5 0 1 0 .1 0zM41 35a6 6 0 1 0 .1 0zM40 15.5a2.5 2.5 0 1 0 .1 0zM21 39
      a3 3 0 1 0 .1 0zM48 28v.8M31 50v.8M31 33v.8
      """,
  }
  :watch      => Sketch {
    color: "#f0c674",
    shape: "M32 17a21 21 0 1 0 .1 0zM28 12h8v5H28z",
    lines: """
      M32 21.5a16.5 16.5 0 1 0 .1 0zM32 27V38L39 43M32 2.5a4.5 4.5 0 1 0 .1 0zM37 6Q50 2 54 16
      M20 38v.8M44 37v.8M32 50v.8
      """,
  }
  :orange     => Sketch {
    color: "#f7a13f",
    shape: "M31 16a21 21 0 1 0 .1 0zM32 16Q35 3 50 6Q46 18 32 16z",
    lines: "M31 19L29 10M17 34Q18 27 24 25M42 42v.8M37 48v.8M44 35v.8M36 41v.8",
  }
  :wool       => Sketch {
    color: "#e893b8",
    shape: "M30 8a22 22 0 1 0 .1 0z",
    lines: """
      M12 18Q30 20 38 50M19 11Q37 16 45 46M29 8Q44 16 50 38M8 30Q16 25 22 24M10 39Q18 31 28 30
      M16 47Q22 38 32 37M25 51Q29 45 35 43M36 51Q40 61 48 55T59 50
      """,
  }
  :piano      => Sketch {
    color: "#b08bc9",
    shape: "M9 10H55V32H9z",
    lines: """
      M6 10H58M9 32L5 43H59L55 32M9 43V56M55 43V56M9 51H55M16 32L14 43M24 32L23 43M32 32V43
      M40 32L41 43M48 32L50 43M30 25V15L38 14V24M28 23a2 2 0 1 0 .1 0zM36 22a2 2 0 1 0 .1 0z
      """,
  }
  :bell       => Sketch {
    color: "#f0bd55",
    shape: "M10 48Q18 42 18 28Q18 12 32 12T46 28Q46 42 54 48z",
    lines: """
      M32 4.5a3.5 3.5 0 1 0 .1 0zM26 48a6 6 0 0 0 12 0M16 41H48M24 28q0-8 5-10M10 18Q5 25 7 33
      M54 18Q59 25 57 33
      """,
  }
  :telephone  => Sketch {
    color: "#ee7f78",
    shape: "M6 25Q6 12 32 12T58 25L46 27L44 20H20L18 27zM24 27H40Q52 38 53 54H11Q12 38 24 27z",
    lines: "M32 33a8 8 0 1 0 .1 0zM32 39a2 2 0 1 0 .1 0zM27 20v7M37 20v7M14 9l-3-4M50 9l3-4M32 7V3",
  }
  :gramophone => Sketch {
    color: "#e6b35c",
    shape: "M42 29Q28 25 12 31Q8 14 26 3Q32 19 45 25zM14 46H52V58H14z",
    lines: """
      M12 31Q26 24 26 3M44 26Q53 32 47 46M41 29Q46 34 43 46M17 42H39M28 42v4M52 52h6v-5M33 50
      a2 2 0 1 0 .1 0z
      """,
  }
  :candle     => Sketch {
    color: "#f9d776",
    shape: "M32 3Q43 17 32 21Q21 17 32 3zM25 26H39V52H25z",
    lines: """
      M32 21v5M25 31q4 8 6 0q3 4 8-1M13 52H51Q46 59 32 59T13 52M49 52a5 5 0 1 1 4 2M19 12l-6-2
      M45 12l6-2M20 20l-5 3M44 20l5 3
      """,
  }
  :lantern    => Sketch {
    color: "#f58a6b",
    shape: "M24 14C4 20 4 42 24 48H40C60 42 60 20 40 14z",
    lines: """
      M24 14V10H40V14zM24 48v4H40V48zM32 10V2M27 14Q16 31 27 48M37 14Q48 31 37 48M32 14V48M32 52
      v9M28 55v5M36 55v5
      """,
  }
  :comet      => Sketch {
    color: "#9fe0e0",
    shape: "M13 36Q30 18 54 8L45 20L58 17Q44 38 28 52A11 11 0 1 1 13 36z",
    lines: "M20 38a6 6 0 1 0 .1 0zM28 34L39 25M32 40L43 30M16 12v8M12 16h8M49 45v6M46 48h6",
  }
  :door       => Sketch {
    color: "#fbe38e",
    shape: "M20 52V22a12 12 0 0 1 24 0V52L52 60H24z",
    lines: "M20 52L10 57V22L20 16M20 52H44M14 39v.8M49 16l6-4M51 28h8M50 40l7 3M40 7l2-4",
  }
}
