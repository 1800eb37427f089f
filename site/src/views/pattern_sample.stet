// A small picture of one pattern by itself.
import ../rules/genes { Genome, both, wing_genes }
import ../rules/pattern { Pattern }
import ../rules/pigment { Diet, Pigment }
import ./portrait { Portrait }

pub view PatternSample(pattern: Pattern) {
  live genes =
    wing_genes(both(pattern), both(if pattern.is_figure { Pigment.rose } else { Pigment.azure }))

  <Portrait
    genome={Genome { front: @genes, back: @genes }}
    diet={Diet {}}
    label="The {pattern.name} pattern"
    height={200}
  />
}
