// The drawing of each notion that the listener can suggest.
import ./motifs { Notion }
import ./sketch { Sketch }

pub table sketch_of_notion(notion: Notion) -> Sketch {
  :steeple      => Sketch {
    color: "#c7b6de",
    shape: "M23 30L32 9L41 30zM12 58V47L23 40V58zM52 58V47L41 40V58z",
    lines: "M32 9V1M29 4h6M23 30V58H41V30M32 33.5a3.5 3.5 0 1 0 .1 0zM28 58V51a4 4 0 0 1 8 0v7",
  }
  :fountain     => Sketch {
    color: "#8fd0e8",
    shape: "M8 47H56L52 57H12zM19 31H45Q42 38 32 38T19 31z",
    lines: """
      M29 38v9M35 38v9M32 31V12M32 16Q26 2 18 14Q15 19 15 25M32 16Q38 2 46 14Q49 19 49 25M13 32
      v3M51 32v3M11 40v2M53 40v2
      """,
  }
  :tent         => Sketch {
    color: "#f3b9c6",
    shape: "M6 31Q24 24 32 12Q40 24 58 31q-6 7-13 1q-6 7-13 0q-7 7-13 0q-7 6-13-1z",
    lines: """
      M32 12V3l9 3l-9 3M10 34V54H54V34M32 34Q30 48 22 54M32 34Q34 48 42 54M32 12L19 32M32 12
      L45 32
      """,
  }
  :dove         => Sketch {
    color: "#dde6f5",
    shape: """
      M5 40L20 37Q12 24 17 8Q32 14 37 28Q40 17 48 19Q53 20 53 25L58 27L52 29Q50 48 26 47L13 54z
      """,
    lines: "M47 24v.8M20 37Q27 38 31 34M21 19l7 7M58 27q3 6 0 13M59 33l-4 3",
  }
  :horse        => Sketch {
    color: "#c99a6b",
    shape: "M14 57Q12 22 30 13L32 4L38 12Q46 18 57 36Q56 45 48 43Q42 37 36 36Q36 46 44 57z",
    lines: """
      M41 22v.8M52 37v.8M28 14Q14 12 9 28M21 21Q8 28 7 42M16 34Q8 42 8 52M46 41L52 29M36 36
      Q31 32 32 26
      """,
  }
  :aunt         => Sketch {
    color: "#e592c4",
    shape: "M4 25Q12 19 21 19Q21 8 32 8T43 19Q52 19 60 25Q32 33 4 25z",
    lines: """
      M21 19Q32 23 43 19M41 16Q44 2 56 4Q54 13 41 16M21 29V37Q22 50 32 50T43 37V29M27 32
      a3 3 0 1 0 .1 0zM37 32a3 3 0 1 0 .1 0zM29 45q3-2 6 0M22 51a2 2 0 1 0 .1 0zM28 55
      a2 2 0 1 0 .1 0zM36 55a2 2 0 1 0 .1 0zM42 51a2 2 0 1 0 .1 0z
      """,
  }
  :ring         => Sketch {
    color: "#b5e3f0",
    shape: "M21 12L26 5H38L43 12L32 24z",
    lines: """
      M32 24a17 17 0 1 0 .1 0zM32 28.5a12.5 12.5 0 1 0 .1 0zM21 12H43M28 12L32 24L36 12M15 8
      l-4-2M49 8l4-2M49 16l4 1
      """,
  }
  :drum         => Sketch {
    color: "#ec8672",
    shape: "M11 29Q32 42 53 29V49Q32 63 11 49z",
    lines: """
      M11 29Q32 15 53 29M11 31L20 53L27 36L36 55L44 34L51 50M28 26L12 9M36 26L52 9M11 5.5
      a2.5 2.5 0 1 0 .1 0zM53 5.5a2.5 2.5 0 1 0 .1 0z
      """,
  }
  :lights       => Sketch {
    color: "#fbdc7a",
    shape: """
      M13 20q-7 11 0 12q7-1 0-12zM32 24q-7 11 0 12q7-1 0-12zM51 19q-7 11 0 12q7-1 0-12zM23 48
      q-7 11 0 12q7-1 0-12zM42 47q-7 11 0 12q7-1 0-12z
      """,
    lines: "M6 15Q32 33 58 14M9 41Q32 55 56 40M22 12V8M42 12V8",
  }
  :rooftop      => Sketch {
    color: "#e08b6d",
    shape: "M4 42L15 18H49L60 42zM39 18V8H46V18z",
    lines: """
      M11 42V55H53V42M12 26H52M8 34H56M23 18v8M33 18v8M18 26v8M29 26v8M43 26v8M23 34v8M37 34v8
      M49 34v8M27 55V47H37v8
      """,
  }
  :attic        => Sketch {
    color: "#8fbfe8",
    shape: "M21 39H43L40 58H24zM32 19q-7 11 0 12q7-1 0-12z",
    lines: "M4 38L32 6L60 38M12 38L32 15L52 38M21 39Q32 47 43 39M12 58H52M25 35l-2-3M39 35l2-3",
  }
  :shop         => Sketch {
    color: "#8cc9a0",
    shape: "M12 10H52L58 25q-6 7-13 0q-6 7-13 0q-7 7-13 0q-7 7-13 0z",
    lines: """
      M22 10L19 25M32 10V25M42 10L45 25M10 28V55H54V28M39 55V35H49V55M15 35H34V49H15zM20 45l8-6
      M26 37l4 4
      """,
  }
  :pigeon       => Sketch {
    color: "#a3aecb",
    shape: "M13 19Q13 9 21 9Q29 9 29 21Q44 25 60 44L46 43Q38 50 26 48Q10 44 13 19z",
    lines: "M13 15L6 19H13M19 15v.8M14 27q7 4 15-2M24 32Q28 43 46 39M27 48v8h-5M35 48v8h-5",
  }
  :mouse        => Sketch {
    color: "#c4b5ad",
    shape: "M4 44Q10 34 20 32Q30 20 43 25Q54 31 50 47H14zM21 17a7 7 0 1 0 .1 0z",
    lines: """
      M14 39v.8M4 42.5a1.5 1.5 0 1 0 .1 0zM50 44Q62 44 58 53Q54 58 38 55M9 44l-2 7M12 44l2 7
      M24 47v4h-3M42 47v4h-3M21 21a3 3 0 1 0 .1 0z
      """,
  }
  :roofer       => Sketch {
    color: "#f7c843",
    shape: "M16 23Q16 6 32 6T48 23H54V27H10V23z",
    lines: """
      M28 7V18M36 7V18M19 27V37Q20 51 32 51T45 37V27M26 33v.8M38 33v.8M24 43q8-8 16 0zM14 58
      L25 49M50 58L39 49M25 53v8M39 53v8
      """,
  }
  :stain        => Sketch {
    color: "#b9ab7a",
    shape: "M30 8Q42 5 47 14Q58 18 55 31Q59 44 46 48Q38 57 27 51Q12 53 11 40Q3 29 12 21Q16 8 30 8z",
    lines: "M31 18Q44 16 45 28Q48 40 35 42Q21 45 20 33Q17 21 31 18M32 26a4 4 0 1 0 .1 0zM32 57v4",
  }
  :hammer       => Sketch {
    color: "#b4bccb",
    shape: "M22 11Q36 3 48 18L53 21L57 26L48 35L43 30L41 25L33 18Q29 12 22 11z",
    lines: "M34 19L9 47q-1 7 6 6L40 24M46 44v12M42 44h8M38 38l-3-2M56 39l3-2",
  }
  :bulb         => Sketch {
    color: "#fbe27a",
    shape: "M26 24C26 30 16 32 16 43a16 15 0 0 0 32 0C48 32 38 30 38 24z",
    lines: """
      M26 24V14H38V24M26 19H38M32 14V2M29 25V38l-4 6l5-2l2 4l2-4l5 2l-4-6V25M10 38l-5-1M54 38
      l5-1
      """,
  }
  :hill         => Sketch {
    color: "#9fcf8a",
    shape: "M7 52L57 26V46Q44 58 20 58z",
    lines: """
      M14 38L11 31L18 26L20 17L34 10L42 15L48 13L51 20zM23 34a4 4 0 1 0 .1 0zM44 23
      a4 4 0 1 0 .1 0zM18 26L42 15M27 14L30 20M6 39l-3 2
      """,
  }
  :car_wash     => Sketch {
    color: "#8ec8ee",
    shape: "M12 39L18 26H46L52 39V52H12z",
    lines: """
      M12 39H52M16 52v5h7v-5M41 52v5h7v-5M20 42.5a2.5 2.5 0 1 0 .1 0zM44 42.5a2.5 2.5 0 1 0 .1 0
      zM28 46h8M20 11a4 4 0 1 0 .1 0zM33 5a5 5 0 1 0 .1 0zM45 13.5a3.5 3.5 0 1 0 .1 0zM7 24.5
      a2.5 2.5 0 1 0 .1 0zM57 25.5a2.5 2.5 0 1 0 .1 0z
      """,
  }
  :waiting_room => Sketch {
    color: "#e3a877",
    shape: "M9 28H27V40H9zM37 28H55V40H37zM7 44H29v4H7zM35 44H57v4H35z",
    lines: """
      M12 40v4M24 40v4M40 40v4M52 40v4M11 48v8M25 48v8M39 48v8M53 48v8M32 4a9 9 0 1 0 .1 0zM32 8
      v5l4 2
      """,
  }
  :duck         => Sketch {
    color: "#f7d95c",
    shape: "M17 29Q10 23 14 15Q20 6 29 13Q34 20 28 29Q42 34 57 24Q58 49 32 49Q8 48 17 29z",
    lines: "M13 18L4 21L14 24M21 17v.8M28 37Q36 45 46 36M28 49v8h-6M38 49v8h-6",
  }
  :sheep        => Sketch {
    color: "#ece4d4",
    shape: """
      M20 21Q23 12 31 17Q38 11 44 18Q54 15 55 25Q63 31 55 37Q55 47 45 44Q38 50 32 44Q22 48 20 39
      Q14 30 20 21z
      """,
    lines: """
      M19 23Q10 19 6 28Q2 38 9 39Q19 37 19 23M16 22L22 29M11 22L5 19M11 29v.8M26 45V55M32 45V55
      M44 45V55M50 44V55
      """,
  }
  :examiner     => Sketch {
    color: "#8b9bc9",
    shape: "M18 18L14 9Q32 0 50 9L46 18zM40 42H56V59H40z",
    lines: """
      M15 18Q32 27 49 18M20 21V31Q21 44 32 44Q43 43 44 31V21M23 27h7v5H23zM34 27h7v5H34zM30 29h4
      M28 38h8M12 55L25 44L31 58L36 45M44 48h8M44 53h5
      """,
  }
  :wheel        => Sketch {
    color: "#a9b0c2",
    shape: "M32 6a26 26 0 1 0 .1 0zM32 12a20 20 0 1 1-.1 0z",
    lines: "M32 27a6 6 0 1 0 .1 0zM12 29L27 30M52 29L37 30M13 37Q27 38 28 51M51 37Q37 38 36 51",
  }
  :horn         => Sketch {
    color: "#f0c05a",
    shape: "M22 29Q38 29 49 16V48Q38 35 22 35zM13 23a9 9 0 1 0 .1 0z",
    lines: "M49 16q6 16 0 32M56 22l5-3M58 32h5M56 42l5 3M28 36Q25 48 34 47Q40 46 38 39",
  }
  :signal       => Sketch {
    color: "#8fd39a",
    shape: "M22 4H42V50H22z",
    lines: """
      M32 8a5 5 0 1 0 .1 0zM32 22a5 5 0 1 0 .1 0zM32 36a5 5 0 1 0 .1 0zM32 50V61M22 9H15l7 7
      M22 23H15l7 7M42 9h7l-7 7M42 23h7l-7 7M16 41h-5M48 41h5
      """,
  }
}
