// Each squirrel's fur, and the scarf that it's known by all over the page.
import ../rules/squirrel { Squirrel }
import ./color { Color, hex }

pub data Coat { fur: Color, scarf: Color }

fn coat(fur: Int, scarf: Int) -> Coat { Coat { fur: hex(fur), scarf: hex(scarf) } }

pub table coat_of(squirrel: Squirrel) -> Coat {
  :you     => coat(0xdb9148, 0xff5d52)
  :pip     => coat(0xd9b382, 0x45c4f5)
  :bramble => coat(0x6f5548, 0xc08cff)
  :tansy   => coat(0xb59468, 0xffd84a)
  :conker  => coat(0x8f4a2c, 0x5be08c)
  :wisp    => coat(0xd8d5dc, 0xff8fd0)
  :sorrel  => coat(0x8d8a88, 0x4fe0d4)
}
