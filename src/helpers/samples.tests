// Pairs of descriptions as real programs write them. Most have the coordinates that --stereo needs.

// Makes a description from atoms' lines without their ids, and then bonds such as "1-2 2-3".
fn described(listing: Str) -> Text {
  atoms = listing.lines().filter(line => not line.bytes[0].is_digit())
  bonds = listing.lines()[atoms.size..].flat_map(line => line.words().list())
  var text =
    "@<TRIPOS>MOLECULE\nsystem\n{atoms.size} {bonds.size}\nSMALL\nNO_CHARGES\n\n@<TRIPOS>ATOM\n"
  for n, line in atoms { text.add("{n + 1} {line}\n") }
  text.add("@<TRIPOS>BOND\n")
  for n, bond in bonds { text.add("{n + 1} {bond.replace("-", " ")} 1\n") }
  text
}

pub data Sample { source: Text, target: Text }

// One program's HB1 and HB2 are the other's HB2 and HB3.
pub const ethanol = Sample {
  source: described("""
    CB 2.212 4.352 5.313 C 1 EOH
    OG 3.511 3.861 5.495 O 1 EOH
    HG 3.868 4.156 6.437 H 1 EOH
    CA 1.824 4.222 3.87 C 1 EOH
    HA1 2.149 3.293 3.503 H 1 EOH
    HA2 2.272 4.993 3.316 H 1 EOH
    HA3 0.78 4.288 3.781 H 1 EOH
    HB1 2.177 5.363 5.595 H 1 EOH
    HB2 1.543 3.801 5.906 H 1 EOH
    1-2 2-3 1-4 4-5 4-6 4-7 1-8 1-9
    """),
  target: described("""
    CB 8.307 0.706 3.201 C 1 EOH
    OG 8.671 1.954 2.682 O 1 EOH
    CA 8.055 0.831 4.674 C 1 EOH
    HG 8.152 2.126 1.785 H 1 EOH
    HA1 8.045 -0.124 5.11 H 1 EOH
    HA2 7.128 1.298 4.834 H 1 EOH
    HA3 8.816 1.406 5.112 H 1 EOH
    HB2 9.082 0.018 3.036 H 1 EOH
    HB3 7.433 0.37 2.725 H 1 EOH
    1-2 2-4 1-3 3-5 3-6 3-7 1-8 1-9
    """),
}

// The target has no hydrogens, and its CG1 is the source's CG2.
pub const valine = Sample {
  source: described("""
    CA -8.837 -8.159 -5.743 C 1 VAL
    N -7.407 -8.573 -5.557 N 1 VAL
    H1 -6.885 -8.449 -6.46 H 1 VAL
    H2 -7.369 -9.581 -5.266 H 1 VAL
    H3 -6.964 -7.978 -4.813 H 1 VAL
    C -9.441 -7.829 -4.411 C 1 VAL
    O -10.313 -8.734 -3.795 O 1 VAL
    OXT -9.132 -6.617 -3.783 O 1 VAL
    CB -9.604 -9.282 -6.376 C 1 VAL
    CG1 -10.291 -8.785 -7.613 C 1 VAL
    HG11 -10.579 -7.784 -7.476 H 1 VAL
    HG12 -11.142 -9.37 -7.8 H 1 VAL
    HG13 -9.634 -8.851 -8.429 H 1 VAL
    CG2 -10.629 -9.795 -5.408 C 1 VAL
    HG21 -10.423 -9.421 -4.448 H 1 VAL
    HG22 -10.597 -10.845 -5.388 H 1 VAL
    HG23 -11.584 -9.48 -5.708 H 1 VAL
    HB -8.944 -10.058 -6.63 H 1 VAL
    HA -8.879 -7.314 -6.365 H 1 VAL
    1-2 2-3 2-4 2-5 1-6 6-7 6-8 1-9 9-10 10-11 10-12 10-13 9-14 14-15 14-16 14-17 9-18 1-19
    """),
  target: described("""
    CA 4.131 -0.377 -3.762 C 1 VAL
    N 3.817 -0.16 -5.212 N 1 VAL
    C 4.948 -1.626 -3.608 C 1 VAL
    O 4.375 -2.875 -3.877 O 1 VAL
    OXT 6.283 -1.543 -3.195 O 1 VAL
    CB 2.854 -0.518 -2.988 C 1 VAL
    CG2 3.005 0.138 -1.648 C 1 VAL
    CG1 2.54 -1.972 -2.799 C 1 VAL
    1-2 1-3 3-4 3-5 1-6 6-7 6-8
    """),
}

// The source's LIG:2 is the mirror image of its other two.
pub const enantiomers = Sample {
  source: described("""
    C1 -8.792 0.846 -4.488 C 1 LIG
    H1 -9.517 0.487 -5.157 H 1 LIG
    F1 -9.303 0.838 -3.206 F 1 LIG
    CL1 -8.341 2.509 -4.935 Cl 1 LIG
    BR1 -7.222 -0.291 -4.563 Br 1 LIG
    C1 6.059 7.873 -0.41 C 2 LIG
    H1 5.987 7.496 -1.387 H 2 LIG
    F1 4.802 8.21 0.048 F 2 LIG
    BR1 7.192 9.448 -0.405 Br 2 LIG
    CL1 6.765 6.633 0.655 Cl 2 LIG
    C1 2.356 -8.246 -0.511 C 3 LIG
    H1 3.38 -8.212 -0.285 H 3 LIG
    F1 1.641 -8.546 0.631 F 3 LIG
    CL1 2.06 -9.5 -1.74 Cl 3 LIG
    BR1 1.786 -6.523 -1.197 Br 3 LIG
    1-2 1-3 1-4 1-5 6-7 6-8 6-9 6-10 11-12 11-13 11-14 11-15
    """),
  target: described("""
    C1 5.965 -2.27 -8.351 C 1 LIG
    H1 6.5 -2.953 -8.942 H 1 LIG
    F1 6.498 -1.007 -8.508 F 1 LIG
    BR1 6.084 -2.794 -6.487 Br 1 LIG
    CL1 4.258 -2.26 -8.855 Cl 1 LIG
    C1 7.082 -8.983 -7.057 C 2 LIG
    H1 6.672 -9.868 -7.446 H 2 LIG
    F1 6.514 -8.712 -5.83 F 2 LIG
    CL1 6.753 -7.636 -8.173 Cl 2 LIG
    BR1 8.999 -9.195 -6.849 Br 2 LIG
    1-2 1-3 1-4 1-5 6-7 6-8 6-9 6-10
    """),
}

// One copy is meso, and the other isn't.
pub const dichlorobutanes = Sample {
  source: described("""
    C2 -3.255 8.717 -0.148 C 1 DCB
    C3 -3.224 8.377 1.312 C 1 DCB
    C4 -3.447 6.904 1.488 C 1 DCB
    CL3 -4.505 9.276 2.159 Cl 1 DCB
    C1 -4.111 9.931 -0.362 C 1 DCB
    CL2 -3.931 7.348 -1.063 Cl 1 DCB
    C2 2.608 1.869 4.383 C 2 DCB
    C3 3.685 2.858 4.048 C 2 DCB
    CL3 5.02 2.024 3.217 Cl 2 DCB
    C4 4.197 3.487 5.31 C 2 DCB
    C1 2.633 0.746 3.389 C 2 DCB
    CL2 1.022 2.676 4.324 Cl 2 DCB
    1-2 2-3 2-4 1-5 1-6 7-8 8-9 8-10 7-11 7-12
    """),
  target: described("""
    C2 2.38 -0.326 7.411 C 1 DCB
    C3 1.504 -1.242 8.213 C 1 DCB
    C4 2.205 -2.551 8.422 C 1 DCB
    CL3 -0.022 -1.52 7.34 Cl 1 DCB
    CL2 3.966 -0.176 8.205 Cl 1 DCB
    C1 1.739 1.026 7.317 C 1 DCB
    C2 5.613 -7.768 -4.86 C 2 DCB
    C3 6.247 -9.124 -4.959 C 2 DCB
    C4 7.46 -9.047 -5.838 C 2 DCB
    CL3 5.082 -10.275 -5.657 Cl 2 DCB
    C1 6.664 -6.711 -5.022 C 2 DCB
    CL2 4.835 -7.591 -3.269 Cl 2 DCB
    1-2 2-3 2-4 1-5 1-6 7-8 8-9 8-10 7-11 7-12
    """),
}

// One is L and the other D.
pub const alanines = Sample {
  source: described("""
    CA -8.216 -7.052 -2.174 C 1 ALA
    N -6.776 -6.675 -1.991 N 1 ALA
    H1 -6.672 -6.098 -1.12 H 1 ALA
    H2 -6.451 -6.118 -2.82 H 1 ALA
    H3 -6.194 -7.545 -1.905 H 1 ALA
    C -8.304 -8.323 -2.966 C 1 ALA
    O -7.135 -8.977 -3.372 O 1 ALA
    OXT -9.556 -8.855 -3.299 O 1 ALA
    CB -8.931 -5.956 -2.908 C 1 ALA
    HB1 -9.722 -5.597 -2.318 H 1 ALA
    HB2 -9.311 -6.33 -3.812 H 1 ALA
    HB3 -8.261 -5.173 -3.108 H 1 ALA
    HA -8.663 -7.194 -1.235 H 1 ALA
    1-2 2-3 2-4 2-5 1-6 6-7 6-8 1-9 9-10 9-11 9-12 1-13
    """),
  target: described("""
    CA -8.47 4.05 -8.034 C 1 ALA
    N -7.654 4.785 -7.012 N 1 ALA
    C -7.702 2.859 -8.525 C 1 ALA
    O -8.289 1.978 -9.442 O 1 ALA
    OXT -6.4 2.627 -8.067 O 1 ALA
    CB -9.757 3.594 -7.413 C 1 ALA
    H1 -7.408 4.134 -6.226 H 1 ALA
    H2 -8.208 5.593 -6.636 H 1 ALA
    H3 -6.773 5.142 -7.458 H 1 ALA
    HA -8.678 4.689 -8.841 H 1 ALA
    HB1 -9.572 3.245 -6.44 H 1 ALA
    HB2 -10.169 2.82 -7.99 H 1 ALA
    HB3 -10.431 4.398 -7.374 H 1 ALA
    1-2 2-7 2-8 2-9 1-3 3-4 3-5 1-10 1-6 6-11 6-12 6-13
    """),
}

// The target's coordinates are all zeros.
pub const ethanol_at_zero = Sample {
  source: described("""
    CB -6.137 -2.257 -2.058 C 1 EOH
    OG -5.424 -1.377 -2.881 O 1 EOH
    HG -5.831 -0.412 -2.798 H 1 EOH
    CA -5.197 -2.906 -1.086 C 1 EOH
    HA1 -5.405 -3.934 -1.031 H 1 EOH
    HA2 -5.32 -2.473 -0.137 H 1 EOH
    HA3 -4.208 -2.766 -1.408 H 1 EOH
    HB1 -6.595 -2.995 -2.648 H 1 EOH
    HB2 -6.873 -1.725 -1.531 H 1 EOH
    1-2 2-3 1-4 4-5 4-6 4-7 1-8 1-9
    """),
  target: described("""
    CB 0 0 0 C 1 EOH
    OG 0 0 0 O 1 EOH
    CA 0 0 0 C 1 EOH
    HG 0 0 0 H 1 EOH
    HA1 0 0 0 H 1 EOH
    HA2 0 0 0 H 1 EOH
    HA3 0 0 0 H 1 EOH
    HB1 0 0 0 H 1 EOH
    HB2 0 0 0 H 1 EOH
    1-2 2-4 1-3 3-5 3-6 3-7 1-8 1-9
    """),
}

// The target lacks the source's methanol, whose H13 is across the periodic box.
pub const broken_methanol = Sample {
  source: described("""
    C1 -8.076 -8.323 8.489 C 1 MOH
    O1 -7.563 -7.764 9.666 O 1 MOH
    HO1 -6.514 -7.773 9.63 H 1 MOH
    H11 -8.424 -9.294 8.685 H 1 MOH
    H12 -7.32 -8.363 7.762 H 1 MOH
    H13 31.131 -7.732 8.137 H 1 MOH
    CB -3.463 -0.917 5.875 C 2 EOH
    OG -3.246 0.396 5.441 O 2 EOH
    HG -4.126 0.771 5.007 H 2 EOH
    CA -4.92 -1.252 5.752 C 2 EOH
    HA1 -5.031 -2.284 5.597 H 2 EOH
    HA2 -5.331 -0.731 4.938 H 2 EOH
    HA3 -5.419 -0.975 6.633 H 2 EOH
    HB1 -3.168 -1.007 6.879 H 2 EOH
    HB2 -2.901 -1.579 5.285 H 2 EOH
    1-2 2-3 1-4 1-5 1-6 7-8 8-9 7-10 10-11 10-12 10-13 7-14 7-15
    """),
  target: described("""
    CB 5.702 2.798 8.186 C 1 EOH
    OG 5.511 1.423 8.005 O 1 EOH
    CA 5.472 3.15 9.625 C 1 EOH
    HG 5.193 1.24 7.021 H 1 EOH
    HA1 4.443 3.116 9.834 H 1 EOH
    HA2 5.834 4.118 9.812 H 1 EOH
    HA3 5.976 2.464 10.239 H 1 EOH
    HB2 5.025 3.329 7.583 H 1 EOH
    HB1 6.685 3.054 7.916 H 1 EOH
    1-2 2-4 1-3 3-5 3-6 3-7 1-8 1-9
    """),
}

// The source's sodium formate has CR LF line ends, ids that count down, a bond that's listed twice
// and one that's "not connected". The two programs disagree about the bonds' orders.
pub const formate = Sample {
  source: """
    @<TRIPOS>MOLECULE
    system
    5 5
    SMALL
    NO_CHARGES

    @<TRIPOS>ATOM
    50 C1 0 0 0 C.2 1 FMT
    40 O1 0 0 0 O.2 1 FMT
    30 O2 0 0 0 O.3 1 FMT
    20 H1 0 0 0 H 1 FMT
    10 NA 0 0 0 Na 1 FMT
    @<TRIPOS>BOND
    1 50 40 2
    2 50 30 1
    3 30 50 1
    4 50 20 1
    5 30 10 nc

    """.replace("\n", "\r\n"),
  target: """
    @<TRIPOS>MOLECULE
    system
    5 3
    SMALL
    NO_CHARGES

    @<TRIPOS>ATOM
    1 NA 0 0 0 Na 1 FMT
    2 H 0 0 0 H 1 FMT
    3 OA 0 0 0 O.co2 1 FMT
    4 OB 0 0 0 O.co2 1 FMT
    5 C 0 0 0 C.2 1 FMT
    @<TRIPOS>BOND
    1 5 2 1
    2 5 3 ar
    3 5 4 ar

    """,
}

// The target lacks the source's water, and lists the methanol's atoms in another order.
pub const wet_methanol = Sample {
  source: described("""
    O 2.212 4.352 5.313 O 1 HOH
    H1 3.186 3.984 5.449 H 1 HOH
    H2 1.941 4.261 4.303 H 1 HOH
    C1 1.331 -8.764 -5.099 C 2 MOH
    O1 1.073 -7.388 -5.062 O 2 MOH
    HO 0.057 -7.217 -5.264 H 2 MOH
    H1 0.723 -9.253 -4.397 H 2 MOH
    H2 2.34 -8.938 -4.868 H 2 MOH
    H3 1.124 -9.134 -6.059 H 2 MOH
    1-2 1-3 4-5 5-6 4-7 4-8 4-9
    """),
  target: described("""
    O1 1.073 -7.388 -5.062 O 2 MOH
    H3 1.124 -9.134 -6.059 H 2 MOH
    C1 1.331 -8.764 -5.099 C 2 MOH
    HO 0.057 -7.217 -5.264 H 2 MOH
    H1 0.723 -9.253 -4.397 H 2 MOH
    H2 2.34 -8.938 -4.868 H 2 MOH
    3-1 1-4 3-5 3-6 3-2
    """),
}
