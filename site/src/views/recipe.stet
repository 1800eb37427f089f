// The genes and meals that make an emblem, with a key to the marks on the gene cards.
import ../rules/genes { Genome }
import ../rules/pigment { Diet }
import ./gene_card { GeneCard }

pub view Recipe(genome: Genome, diet: Diet) {
  <GeneCard genome={genome}/>
  <p class="meals">"Feed the nymph {diet.in_words()}."</p>
  <p class="legend">
    <span class="shown">"shows as wanted"</span>
    <span class="carried">"has one useful copy"</span>
  </p>
}
