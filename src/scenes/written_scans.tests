// Scans that earlier builds wrote. They're kept byte for byte, since they have to go on working.
import server/scenarios { write_file }
import ./helpers { journal_text, with_scan, write_journal }

// Puts this journal and these shapes, each a name and its contents, in place of a new scan's.
fn with_written_scan(lines: [Text], shapes: [(Str, Str)], scene: fn()) {
  with_scan("--seed low 0 0", () => {
    write_journal(lines)
    for (name, contents) in shapes { write_file("scan/shapes/{name}", contents) }
    scene()
  })
}

pub const two_atoms = "C 0 0 0\nH 0 0 1\n"

// A scan from before shapes had checksums, as far as this line. Run 1's shape is missing.
pub fn with_older_scan(line_count: Int, scene: fn()) {
  with_written_scan(older_journal[..line_count], [("seed-0", two_atoms)], scene)
}

// (0, 0) has -1 and (180, 0) has 1. An attempt at (0, 180) has broken down.
pub fn with_begun_scan(scene: fn()) {
  shapes: [(Str, Str)] = [("seed-0", "C 0 0 0\n"), ("run-1", "C 0 0 1\n"), ("run-2", "C 0 0 2\n")]
  with_written_scan(begun_journal, shapes, scene)
}

// A finished scan of 2 by 3 points, in which only (180, 120) has no energy.
pub fn with_survey(scene: fn()) {
  shapes: [(Str, Str)] = [
    ("seed-0", "start\n"),
    ("run-1", "shape 1\n"),
    ("run-2", "shape 2\n"),
    ("run-3", "shape 3\n"),
    ("run-4", "shape 4\n"),
    ("run-10", "shape 10\n"),
  ]

  with_written_scan(survey_journal, shapes, scene)
}

// A scan of 2 by 3 points, with a skipped point and a redone one. Its worker died partway through
// the line that would have ended run 7.
pub fn with_interrupted_scan(scene: fn()) {
  shapes: [(Str, Str)] = [
    ("seed-0", "first seed\n"),
    ("seed-1", "second seed\n"),
    ("run-1", "shape 1\n"),
    ("run-2", "shape 2\n"),
    ("run-3", "shape 3\n"),
    ("run-4", "shape 4\n"),
    ("run-6", "shape 6\n"),
  ]

  with_written_scan(interrupted_journal, shapes, () => {
    write_file("scan/journal", journal_text() + `7d3e2b50 16 {"ended":{"run":7,"outcome":`)
    write_file("scan/claims/7", "")
    scene()
  })
}

const older_journal: List<Text> = [
  `b83be676 1 {"grid":{"first_step":180,"second_step":180},"tolerance":0.000010000,"seeds":[{"point":{"first":0,"second":0},"name":"seed"}]}`,
  `b31f4401 2 {"started":{"run":1,"attempt":{"point":{"first":0,"second":0},"source":{"seed":0}},"worker":"7"}}`,
  `6efc5f14 3 {"ended":{"run":1,"outcome":{"solved":-1.000000000}}}`,
  `6b2fc55a 4 {"started":{"run":2,"attempt":{"point":{"first":180,"second":0},"source":{"neighbor":{"first":0,"second":0}}},"worker":"7"}}`,
  `31f98c83 5 {"ended":{"run":2,"outcome":"no_result"}}`,
  `71f5ada8 6 {"started":{"run":3,"attempt":{"point":{"first":0,"second":180},"source":{"neighbor":{"first":0,"second":0}}},"worker":"7"}}`,
  `1a55f17b 7 {"ended":{"run":3,"outcome":"no_result"}}`,
]

const begun_journal: List<Text> = [
  `bb3e7a9a 1 {"grid":{"first_step":180,"second_step":180},"tolerance":0.000010000,"seeds":[{"point":{"first":0,"second":0},"name":"seed","checksum":"60f144fd87d8eafbbc56ea54fdf50c685c649d1c65ee93074abb39848b2c7514"}]}`,
  `b31f4401 2 {"started":{"run":1,"attempt":{"point":{"first":0,"second":0},"source":{"seed":0}},"worker":"7"}}`,
  `93e277a6 3 {"ended":{"run":1,"outcome":{"solved":-1.000000000},"shape_checksum":"875636f6b5c3d44673169d135fdbd265d8509c643fba5b39fde92676c729b6f9"}}`,
  `6b2fc55a 4 {"started":{"run":2,"attempt":{"point":{"first":180,"second":0},"source":{"neighbor":{"first":0,"second":0}}},"worker":"7"}}`,
  `93c74a66 5 {"ended":{"run":2,"outcome":{"solved":1.000000000},"shape_checksum":"7d1cfc6c106e9dd02e308d0acabbdd2de1663bf1be3f5eee7d7fe5fc900d7546"}}`,
  `71f5ada8 6 {"started":{"run":3,"attempt":{"point":{"first":0,"second":180},"source":{"neighbor":{"first":0,"second":0}}},"worker":"7"}}`,
  `35135159 7 {"ended":{"run":3,"outcome":"unanswered"}}`,
]

const survey_journal: List<Text> = [
  `4837c74c 1 {"grid":{"first_step":180,"second_step":120},"tolerance":0.000010000,"seeds":[{"point":{"first":0,"second":0},"name":"start.shape","checksum":"46210dddc66714c3d8d226711510cf8421774214016c508c72a833a05370f6b5"}]}`,
  `96741bdd 2 {"started":{"run":1,"attempt":{"point":{"first":0,"second":0},"source":{"seed":0}},"worker":"1"}}`,
  `27bb6181 3 {"ended":{"run":1,"outcome":{"solved":-5.000000000},"shape_checksum":"3557404f8edebe9dcb1d831b2791065bc2a6ec0509be3ff802f698b8aeb9e83c"}}`,
  `e102b728 4 {"started":{"run":2,"attempt":{"point":{"first":0,"second":120},"source":{"neighbor":{"first":0,"second":0}}},"worker":"1"}}`,
  `75030984 5 {"ended":{"run":2,"outcome":{"solved":-4.000000000},"shape_checksum":"a275e6f2d18fdf41a167873308f9770e42a2b33d8b093f6e0589162728eb0b26"}}`,
  `dae257f7 6 {"started":{"run":3,"attempt":{"point":{"first":0,"second":-120},"source":{"neighbor":{"first":0,"second":0}}},"worker":"1"}}`,
  `840e53e6 7 {"ended":{"run":3,"outcome":{"solved":-3.000000000},"shape_checksum":"af077a4e1ec7d05931c4fc33345d43eaf819fe9d510d6fed0fc450cc6ad1362e"}}`,
  `cfe6d613 8 {"started":{"run":4,"attempt":{"point":{"first":180,"second":0},"source":{"neighbor":{"first":0,"second":0}}},"worker":"1"}}`,
  `5bb804fc 9 {"ended":{"run":4,"outcome":{"solved":-2.000000000},"shape_checksum":"ef62eb8b13eac2efd992816f1f72a53a36d205486f18e8e02b756327fbabee54"}}`,
  `4246dc36 10 {"started":{"run":5,"attempt":{"point":{"first":0,"second":0},"source":{"neighbor":{"first":0,"second":120}}},"worker":"1"}}`,
  `8402d91c 11 {"ended":{"run":5,"outcome":{"solved":-5.000000000}}}`,
  `3a0a2c40 12 {"started":{"run":6,"attempt":{"point":{"first":0,"second":-120},"source":{"neighbor":{"first":0,"second":120}}},"worker":"1"}}`,
  `62a6cbea 13 {"ended":{"run":6,"outcome":{"solved":-3.000000000}}}`,
  `0c6ff022 14 {"started":{"run":7,"attempt":{"point":{"first":180,"second":120},"source":{"neighbor":{"first":0,"second":120}}},"worker":"1"}}`,
  `b40a305d 15 {"ended":{"run":7,"outcome":"no_result"}}`,
  `b00a83fa 16 {"started":{"run":8,"attempt":{"point":{"first":0,"second":0},"source":{"neighbor":{"first":0,"second":-120}}},"worker":"1"}}`,
  `7a0e9fa2 17 {"ended":{"run":8,"outcome":{"solved":-5.000000000}}}`,
  `75e71a20 18 {"started":{"run":9,"attempt":{"point":{"first":0,"second":120},"source":{"neighbor":{"first":0,"second":-120}}},"worker":"1"}}`,
  `60945d6a 19 {"ended":{"run":9,"outcome":{"solved":-4.000000000}}}`,
  `47f6db83 20 {"started":{"run":10,"attempt":{"point":{"first":180,"second":-120},"source":{"neighbor":{"first":0,"second":-120}}},"worker":"1"}}`,
  `44e962c9 21 {"ended":{"run":10,"outcome":{"solved":-1.000000000},"shape_checksum":"53204e19cbd576759dd6953befb7182a6c5c23be297fb1cb8256d916b85cf984"}}`,
  `7d138410 22 {"started":{"run":11,"attempt":{"point":{"first":0,"second":0},"source":{"neighbor":{"first":180,"second":0}}},"worker":"1"}}`,
  `2ecb6a91 23 {"ended":{"run":11,"outcome":{"solved":-5.000000000}}}`,
  `c785ea0f 24 {"started":{"run":12,"attempt":{"point":{"first":180,"second":120},"source":{"neighbor":{"first":180,"second":0}}},"worker":"1"}}`,
  `66619291 25 {"ended":{"run":12,"outcome":"no_result"}}`,
  `01ab0d5d 26 {"started":{"run":13,"attempt":{"point":{"first":180,"second":-120},"source":{"neighbor":{"first":180,"second":0}}},"worker":"1"}}`,
  `9ba282a9 27 {"ended":{"run":13,"outcome":{"solved":-1.000000000}}}`,
  `ece66246 28 {"started":{"run":14,"attempt":{"point":{"first":0,"second":-120},"source":{"neighbor":{"first":180,"second":-120}}},"worker":"1"}}`,
  `ef28d991 29 {"ended":{"run":14,"outcome":{"solved":-3.000000000}}}`,
  `b5a225f8 30 {"started":{"run":15,"attempt":{"point":{"first":180,"second":0},"source":{"neighbor":{"first":180,"second":-120}}},"worker":"1"}}`,
  `06d56324 31 {"ended":{"run":15,"outcome":{"solved":-2.000000000}}}`,
  `ab33f6ef 32 {"started":{"run":16,"attempt":{"point":{"first":180,"second":120},"source":{"neighbor":{"first":180,"second":-120}}},"worker":"1"}}`,
  `c2ba616a 33 {"ended":{"run":16,"outcome":"no_result"}}`,
]

const interrupted_journal: List<Text> = [
  `be2f4bea 1 {"grid":{"first_step":180,"second_step":120},"tolerance":0.500000000,"seeds":[{"point":{"first":0,"second":0},"name":"a.shape","checksum":"2f47ba482f6e5145e662403911714e01b51d42316e14d3cbabe6231789eb5b29"},{"point":{"first":180,"second":-120},"name":"b.shape","checksum":"1ef54c2d0674640545cf2d02ad9d0a29e635d0305bbbd651b03d59d4b311c697"}]}`,
  `b31f4401 2 {"started":{"run":1,"attempt":{"point":{"first":0,"second":0},"source":{"seed":0}},"worker":"7"}}`,
  `57dc329c 3 {"ended":{"run":1,"outcome":{"solved":-1.000000000},"shape_checksum":"3557404f8edebe9dcb1d831b2791065bc2a6ec0509be3ff802f698b8aeb9e83c"}}`,
  `a07643bc 4 {"started":{"run":2,"attempt":{"point":{"first":180,"second":-120},"source":{"seed":1}},"worker":"7"}}`,
  `ba2ae560 5 {"ended":{"run":2,"outcome":{"solved":-3.000000000},"shape_checksum":"a275e6f2d18fdf41a167873308f9770e42a2b33d8b093f6e0589162728eb0b26"}}`,
  `879363ac 6 {"started":{"run":3,"attempt":{"point":{"first":0,"second":-120},"source":{"neighbor":{"first":180,"second":-120}}},"worker":"7"}}`,
  `fb3570f9 7 {"ended":{"run":3,"outcome":{"solved":-2.500000000},"shape_checksum":"af077a4e1ec7d05931c4fc33345d43eaf819fe9d510d6fed0fc450cc6ad1362e"}}`,
  `27225ffe 8 {"started":{"run":4,"attempt":{"point":{"first":0,"second":0},"source":{"neighbor":{"first":0,"second":-120}}},"worker":"7"}}`,
  `f1080d4d 9 {"ended":{"run":4,"outcome":{"solved":-1.500000000},"shape_checksum":"ef62eb8b13eac2efd992816f1f72a53a36d205486f18e8e02b756327fbabee54"}}`,
  `3c6f5679 10 {"started":{"run":5,"attempt":{"point":{"first":180,"second":120},"source":{"neighbor":{"first":180,"second":-120}}},"worker":"7"}}`,
  `e352cbad 11 {"ended":{"run":5,"outcome":"no_result"}}`,
  `bdaf5dd6 12 {"amended":{"at":0,"of":70,"text":"{\"skip\":[{\"first\":0,\"second\":120}],\"redo\":[{\"first\":0,\"second\":-120}]}"}}`,
  `dafb54f6 13 {"started":{"run":6,"attempt":{"point":{"first":0,"second":-120},"source":{"neighbor":{"first":180,"second":-120}}},"worker":"7"}}`,
  `595338dc 14 {"ended":{"run":6,"outcome":{"solved":-2.500000000},"shape_checksum":"ddc10c162062bfb22aba815682c3613e863251d9a2ff58026ff3bf53732be4a4"}}`,
  `5f112a43 15 {"started":{"run":7,"attempt":{"point":{"first":180,"second":0},"source":{"neighbor":{"first":180,"second":-120}}},"worker":"7"}}`,
]
