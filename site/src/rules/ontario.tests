// Names for the patches and words of Ontario Lacus, the first lake, on which most tests play. The
// probe is on 36, and D, P and H are marked.
//
//               u0    r1    h2    m3    i4
//            s5    ~6    ~7    a8    t9    r10
//         n11   c12   t13   c14   D15   c16   y17
//      a18   a19   n20   n21   p22   w23   i24   p25
//         e26   P27   d28   ~29   r30   e31   g32
//            i33   o34   ~35   ~36   ~37   s38
//               e39   o40   H41   f42   n43
import ./chart { Chart }
import ./lakes
import ./survey { Word }

pub fn ontario_chart() -> Chart { lakes.all[0].chart() }

pub const pink_h = 41
pub const pink_p = 27
pub const pink_d = 15

// These are on the first shore. The N has a height of 8, and the other N of 9.
pub const the_n = 21
pub const other_n = 43
pub const pale_d = 28
pub const pale_e = 31
pub const pale_f = 42
pub const pale_p = 22
pub const pale_r = 30

// This is at the top of the map, far from any shore.
pub const far_i = 4

// Played in this order, these finish the lake in par. Each has the patches that typing it takes.
pub const shore_word: Word = [38, 41, 40, 30, 31]
pub const wing_word: Word = [23, 24, 21, 32]
pub const piano_word: Word = [27, 24, 19, 20, 34]
pub const aid_word: Word = [19, 24, 15]

expect [shore_word, wing_word, piano_word, aid_word].map(word => ontario_chart().spell(word))
  == ["shore", "wing", "piano", "aid"]
