// The C that's on record for some requests, from below the preamble that all listings share. Where
// several requests get the same routine but for its constant term, that's a parameter.

pub fn constant(a0: Int) -> Text {
  """
    // Takes a reading from 0 to 1048575, and returns degrees Celsius times 2^4.
    int16_t temperature(int32_t reading) \{
      int16_t a0 = {a0};  // units of 2^-4
      return a0;
    }
    """
}

pub fn line(a0: Int) -> Text {
  """
    // Takes a reading from 0 to 1048575, and returns degrees Celsius times 2^4.
    int16_t temperature(int32_t reading) \{
      int16_t x = (int16_t)((reading >> 4) - 32768);            // units of 2^-15
      int16_t a1 = 28800;                                       // units of 2^-6
      int16_t a0 = (int16_t)(((int32_t)a1 * x) >> 17) + {a0};  // units of 2^-4
      return a0;
    }
    """
}

pub fn quartic(a0: Int) -> Text {
  """
    // Takes a reading from 0 to 1048575, and returns degrees Celsius times 2^20.
    int32_t temperature(int32_t reading) \{
      int16_t x = (int16_t)((reading >> 4) - 32768);            // units of 2^-15
      int16_t a4 = -16260;                                      // units of 2^-7
      int16_t a3 = (int16_t)(((int32_t)a4 * x) >> 15) + 13683;  // units of 2^-7
      int16_t a2 = (int16_t)(((int32_t)a3 * x) >> 15) - 2319;   // units of 2^-7
      int16_t a1 = (int16_t)(((int32_t)a2 * x) >> 17) + 10728;  // units of 2^-5
      int32_t a0 = (int32_t)((int32_t)a1 * x) + {a0};     // units of 2^-20
      return a0;
    }
    """
}

// Each row is one line of the table, and the shift picks a reading's entry.
pub fn table_of_constants(size: Int, shift: Int, rows: [Str]) -> Text {
  entries = rows.join("\n  ")
  """
    static const int16_t c0[{size}] = \{
      {entries}
    };

    // Takes a reading from 0 to 1048575, and returns degrees Celsius times 2^4.
    int16_t temperature(int32_t reading) \{
      int16_t i = (int16_t)(reading >> {shift});  // the segment
      int16_t a0 = c0[i];                    // units of 2^-4
      return a0;
    }
    """
}

// The rest each have one request's trim folded in.

pub const line_in_8_segments = """
  static const int16_t c1[8] = \{
    31816, 18598, 14397, 12186, 10789, 9812, 9084, 8518,
  };

  static const int16_t c0[8] = \{
    14107, 17098, 19135, 20788, 22219, 23504, 24684, 25783,
  };

  // Takes a reading from 0 to 1048575, and returns degrees Celsius times 2^4.
  int16_t temperature(int32_t reading) \{
    int16_t i = (int16_t)(reading >> 17);                      // the segment
    int16_t x = (int16_t)(((reading & 131071) >> 1) - 32768);  // units of 2^-15
    int16_t a1 = c1[i];                                        // units of 2^-8
    int16_t a0 = (int16_t)(((int32_t)a1 * x) >> 19) + c0[i];   // units of 2^-4
    return a0;
  }
  """

pub const quadratic_in_64_segments = """
  static const int16_t c2[64] = \{
    -18903, -12049, -8438, -6285, -4888, -3927, -3234, -2717,
    -2320, -2008, -1757, -1553, -1384, -1243, -1123, -1021,
    -932, -855, -788, -729, -677, -630, -588, -551,
    -517, -486, -458, -433, -410, -389, -369, -351,
    -334, -319, -304, -291, -278, -267, -256, -246,
    -236, -227, -219, -211, -203, -196, -190, -183,
    -177, -171, -166, -161, -156, -151, -147, -143,
    -139, -135, -131, -127, -124, -121, -118, -115,
  };

  static const int16_t c1[64] = \{
    23652, 19878, 17357, 15536, 14150, 13055, 12164, 11423,
    10795, 10255, 9786, 9373, 9006, 8678, 8383, 8115,
    7871, 7648, 7443, 7253, 7078, 6914, 6762, 6620,
    6486, 6361, 6243, 6132, 6026, 5927, 5832, 5742,
    5656, 5575, 5497, 5423, 5351, 5283, 5218, 5155,
    5095, 5037, 4981, 4928, 4876, 4826, 4778, 4731,
    4686, 4642, 4600, 4559, 4520, 4481, 4444, 4408,
    4373, 4339, 4305, 4273, 4242, 4211, 4181, 4152,
  };

  static const int16_t c0[64] = \{
    11591, 12265, 12843, 13355, 13818, 14242, 14636, 15004,
    15350, 15679, 15992, 16291, 16578, 16854, 17121, 17378,
    17628, 17871, 18106, 18336, 18560, 18778, 18992, 19201,
    19406, 19606, 19803, 19997, 20187, 20373, 20557, 20738,
    20916, 21091, 21264, 21435, 21603, 21769, 21933, 22095,
    22256, 22414, 22570, 22725, 22878, 23030, 23180, 23328,
    23476, 23621, 23766, 23909, 24051, 24191, 24331, 24469,
    24606, 24742, 24877, 25011, 25144, 25276, 25408, 25538,
  };

  // Takes a reading from 0 to 1048575, and returns degrees Celsius times 2^4.
  int16_t temperature(int32_t reading) \{
    int16_t i = (int16_t)(reading >> 14);                     // the segment
    int16_t x = (int16_t)((reading & 16383) - 8192);          // units of 2^-13
    int16_t a2 = c2[i];                                       // units of 2^-14
    int16_t a1 = (int16_t)(((int32_t)a2 * x) >> 17) + c1[i];  // units of 2^-10
    int16_t a0 = (int16_t)(((int32_t)a1 * x) >> 19) + c0[i];  // units of 2^-4
    return a0;
  }
  """

pub const quintic_in_4_segments = """
  static const int16_t c5[4] = \{
    23127, 145, 15, 3,
  };

  static const int16_t c4[4] = \{
    -15552, -315, -52, -16,
  };

  static const int16_t c3[4] = \{
    5848, 719, 204, 87,
  };

  static const int16_t c2[4] = \{
    -9219, -2131, -963, -562,
  };

  static const int16_t c1[4] = \{
    22300, 13103, 10249, 8780,
  };

  static const int32_t c0[4] = \{
    994551348, 1265037577, 1453249373, 1608048153,
  };

  // Takes a reading from 0 to 1048575, and returns degrees Celsius times 2^20.
  int32_t temperature(int32_t reading) \{
    int16_t i = (int16_t)(reading >> 18);                      // the segment
    int16_t x = (int16_t)(((reading & 262143) >> 2) - 32768);  // units of 2^-15
    int16_t a5 = c5[i];                                        // units of 2^-11
    int16_t a4 = (int16_t)(((int32_t)a5 * x) >> 16) + c4[i];   // units of 2^-10
    int16_t a3 = (int16_t)(((int32_t)a4 * x) >> 16) + c3[i];   // units of 2^-9
    int16_t a2 = (int16_t)(((int32_t)a3 * x) >> 16) + c2[i];   // units of 2^-8
    int16_t a1 = (int16_t)(((int32_t)a2 * x) >> 16) + c1[i];   // units of 2^-7
    int32_t a0 = (int32_t)(((int32_t)a1 * x) >> 2) + c0[i];    // units of 2^-20
    return a0;
  }
  """

pub const quintic_in_8_segments = """
  static const int16_t c5[8] = \{
    16689, 289, 36, 9, 3, 1, 1, 0,
  };

  static const int16_t c4[8] = \{
    -16358, -700, -136, -44, -18, -9, -5, -3,
  };

  static const int16_t c3[8] = \{
    13560, 1793, 558, 248, 133, 81, 53, 37,
  };

  static const int16_t c2[8] = \{
    -10760, -2926, -1403, -842, -569, -414, -316, -251,
  };

  static const int16_t c1[8] = \{
    14800, 9183, 7163, 6078, 5387, 4901, 4539, 4257,
  };

  static const int16_t c0[8] = \{
    13593, 16437, 18449, 20093, 21520, 22803, 23981, 25079,
  };

  // Takes a reading from 0 to 1048575, and returns degrees Celsius times 2^4.
  int16_t temperature(int32_t reading) \{
    int16_t i = (int16_t)(reading >> 17);                      // the segment
    int16_t x = (int16_t)(((reading & 131071) >> 1) - 32768);  // units of 2^-15
    int16_t a5 = c5[i];                                        // units of 2^-13
    int16_t a4 = (int16_t)(((int32_t)a5 * x) >> 16) + c4[i];   // units of 2^-12
    int16_t a3 = (int16_t)(((int32_t)a4 * x) >> 16) + c3[i];   // units of 2^-11
    int16_t a2 = (int16_t)(((int32_t)a3 * x) >> 17) + c2[i];   // units of 2^-9
    int16_t a1 = (int16_t)(((int32_t)a2 * x) >> 17) + c1[i];   // units of 2^-7
    int16_t a0 = (int16_t)(((int32_t)a1 * x) >> 18) + c0[i];   // units of 2^-4
    return a0;
  }
  """

pub const sextic_in_4_segments = """
  static const int16_t c6[4] = \{
    -32137, -69, -4, -1,
  };

  static const int16_t c5[4] = \{
    10126, 72, 8, 2,
  };

  static const int16_t c4[4] = \{
    -3493, -289, -51, -15,
  };

  static const int16_t c3[4] = \{
    6746, 720, 204, 87,
  };

  static const int16_t c2[4] = \{
    -10351, -2133, -963, -562,
  };

  static const int16_t c1[4] = \{
    22244, 13103, 10249, 8780,
  };

  static const int32_t c0[4] = \{
    986578663, 1256805887, 1445017987, 1599816527,
  };

  // Takes a reading from 0 to 1048575, and returns degrees Celsius times 2^20.
  int32_t temperature(int32_t reading) \{
    int16_t i = (int16_t)(reading >> 18);                      // the segment
    int16_t x = (int16_t)(((reading & 262143) >> 2) - 32768);  // units of 2^-15
    int16_t a6 = c6[i];                                        // units of 2^-12
    int16_t a5 = (int16_t)(((int32_t)a6 * x) >> 17) + c5[i];   // units of 2^-10
    int16_t a4 = (int16_t)(((int32_t)a5 * x) >> 15) + c4[i];   // units of 2^-10
    int16_t a3 = (int16_t)(((int32_t)a4 * x) >> 16) + c3[i];   // units of 2^-9
    int16_t a2 = (int16_t)(((int32_t)a3 * x) >> 16) + c2[i];   // units of 2^-8
    int16_t a1 = (int16_t)(((int32_t)a2 * x) >> 16) + c1[i];   // units of 2^-7
    int32_t a0 = (int32_t)(((int32_t)a1 * x) >> 2) + c0[i];    // units of 2^-20
    return a0;
  }
  """
