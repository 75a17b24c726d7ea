// Walls for the tests to start from, in British bricks with 10 mm joints.

import ./wall { Brick, Course, JointLimits, Opening, Wall }

pub fn stretcher_bond(length: Int, height: Int, openings: [Opening] = []) -> Wall {
  Wall {
    length,
    height,
    openings,
    brick: Brick { length: 215, width: 102, height: 65 },
    pattern: [Course { faces: [:stretcher], indent: 0 }, Course { faces: [:stretcher], indent: 6 }],
    vertical_joint: JointLimits { min: 8, ideal: 10, max: 12 },
    bed_joint: JointLimits { min: 8, ideal: 10, max: 12 },
    min_piece: 65,
    min_offset: 40,
    saw_kerf: 3,
  }
}

pub fn english_bond(length: Int, height: Int, openings: [Opening] = []) -> Wall {
  Wall {
    ..stretcher_bond(length, height, openings),
    pattern: [Course { faces: [:header], indent: 0 }, Course { faces: [:stretcher], indent: 9 }],
  }
}

pub fn flemish_bond(length: Int, height: Int, openings: [Opening] = []) -> Wall {
  Wall {
    ..stretcher_bond(length, height, openings),
    pattern: [
      Course { faces: [:header, :stretcher], indent: 0 },
      Course { faces: [:header, :stretcher], indent: 9 },
    ],
  }
}

pub fn fixed(x: Int, y: Int, width: Int, height: Int) -> Opening {
  Opening { x, y, width, height, is_fixed: true }
}
