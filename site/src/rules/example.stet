// What the page opens with. Each job shows a different thing that a shift can do.
import ./fleet { Fleet, Server }

const tokyo = """
  0 1 1 * * /opt/billing/invoice --all
  0 6-12 * * mon /opt/shop/restock
  30 2 * 3-8 mon /opt/shop/season-mail
  """

const mumbai = """
  MAILTO=crm@example.com
  */15 9-17 * * 1-5 /opt/crm/sync
  @daily pg_dump crm > /backup/crm.sql
  """

const new_york = """
  30 22 * * fri /opt/reports/weekly
  0 21 15,31 * * /opt/payroll/run
  """

pub const example = Fleet {
  servers: [
    Server { id: 1, name: "tokyo-shop", offset: 540, crontab: tokyo },
    Server { id: 2, name: "mumbai-crm", offset: 330, crontab: mumbai },
    Server { id: 3, name: "nyc-office", offset: -300, crontab: new_york },
  ],
}
